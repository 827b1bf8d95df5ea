.portrait {
  flex: none;
  width: var(--portrait-size, 5.5rem);
  height: var(--portrait-size, 5.5rem);
  fill: none;
  stroke: #2e211b;
  stroke-width: 1.8;
  stroke-linecap: round;
  stroke-linejoin: round;
}

.pupil-pip { --skin: #fbd9bd; --hair: #df7a32; --sweater: #4f9470; }
.pupil-marnie { --skin: #bd8358; --hair: #3a2620; --sweater: #e2ab31; }
.pupil-otto { --skin: #edc59a; --hair: #3d3f4d; --sweater: #8a4a7c; }
.pupil-vera { --skin: #dba67c; --hair: #6b2f24; --sweater: #2f6f9f; }

.skin { fill: var(--skin); }
.hair { fill: var(--hair); }
.sweater { fill: var(--sweater); }
.stub { fill: var(--amber); }
.collar, .mood-delighted .mouth { fill: white; }
.eyes { stroke-width: 4.5; }

.cheek { fill: #ee5a4f; stroke: none; opacity: 0.2; transition: opacity 0.6s; }
.mood-sheepish .cheek { opacity: 0.7; }

.head { transform-origin: 50px 78px; transition: rotate 0.3s; }
.mood-wary .head { rotate: 4deg; }
.mood-smug .head { rotate: -7deg; }
.mood-sheepish .head { rotate: 9deg; }
