// A sheet's address, which can be sent to someone else.
import router
import ./rules/sheet { Pupil, Sheet, SheetNumber }

pub fn link_to(sheet: Sheet) -> Href { "?pupil={sheet.pupil.name}&sheet={sheet.number}" }

pub fn addressed_sheet() -> Sheet? {
  pupil = try Pupil.from_name(try router.query("pupil"))
  number = try SheetNumber.of(try (try router.query("sheet")).to_int())
  Sheet { pupil, number }
}
