// Which homework this is. A sheet is the same for everyone, so a club can compare marks.
import json { Json }

pub const sheets_per_pupil = 60

pub table Pupil | title: Str | side: Int | signs: Int | dots: Int | blanks: Int {
  pip           | "Pip"      | 4         | 5          | 0         | 11
  marnie        | "Marnie"   | 5         | 8          | 3         | 16
  otto          | "Otto"     | 6         | 13         | 5         | 23
  vera          | "Vera"     | 5         | 11         | 5         | 20
}

pub Pupil is Json

pub type SheetNumber = Int where 1 <= it <= sheets_per_pupil

pub data Sheet { pupil: Pupil, number: SheetNumber }
pub Sheet is Json

// After a pupil's last sheet comes the next pupil's first.
pub fn Sheet.next(self) -> Sheet {
  if @number < sheets_per_pupil { return Sheet { ..self, number: @number + 1 } }
  Sheet { pupil: Pupil.all[(Int(@pupil) + 1) % Pupil.all.size], number: 1 }
}
