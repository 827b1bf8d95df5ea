// A sheet's address, which can be sent to someone else.
import router
import ./rules/sheet { Pupil, Sheet, SheetNumber }

pub fn link_to(sheet: Sheet) -> Href { "?pupil={sheet.pupil.name}&sheet={sheet.number}" }

pub fn addressed_sheet() -> Sheet? {
  pupil = try Pupil.from_name((try router.query("pupil")).lower_ascii())
  number = try SheetNumber.of(try (try router.query("sheet")).to_int())
  Sheet { pupil, number }
}

// The address gives a pupil or a sheet, but they don't make a real one.
pub fn is_mistyped() -> Bool {
  addressed_sheet() is none and ["pupil", "sheet"].any(part => router.query(part) is not none)
}
