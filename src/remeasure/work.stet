// The four kinds of work that a dig is charged for.

pub module

import ./names { key_of }

pub table Work | title: Str {
  excavation   | "Excavation"
  cleaning     | "Cleaning of finds"
  reporting    | "Reporting on finds"
  storage      | "Storage of finds"
}

pub Work is Shown, FromText {
  misfit = "must be excavation, cleaning, reporting or storage"

  fn text(self) -> Text { @name }
  fn read(text: Str) -> Work? { Work.from_name(key_of(text)) }
}
