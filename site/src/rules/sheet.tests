expect Sheet { pupil: :pip, number: 59 }.next() == Sheet { pupil: :pip, number: 60 }
expect Sheet { pupil: :pip, number: 60 }.next() == Sheet { pupil: :marnie, number: 1 }
expect Sheet { pupil: :otto, number: 60 }.next() == Sheet { pupil: :vera, number: 1 }
expect Sheet { pupil: :vera, number: 60 }.next() == Sheet { pupil: :pip, number: 1 }
