.notice { display: flex; gap: 0.5rem; align-items: center; margin: 0 0 0.9rem; padding: 0.2rem 0.3rem 0.2rem 0.9rem; }
.notice p { flex: 1; margin: 0; }
