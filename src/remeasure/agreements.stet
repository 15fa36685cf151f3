// The prices that were agreed for unlisted work.

pub module

import csv
import ./amounts { Cost, Kilograms, Unit }
import ./names { Name }
import ./records { JoinedRows, MissingColumn, read_register }
import ./remeasure { Work }

pub data Agreement {
  reference: Name,
  work: Work,
  // For excavation, a sum covers a feature's number and a rate a kind. Otherwise it's a material.
  covers: Name,
  unit: Unit,
  price: Cost,
  kg_per_box: Kilograms?,
}
  where suits(work, unit), "must have a unit that suits its work",
    unit != :box or kg_per_box is not none, "must have a kg_per_box, since it's a rate per box",
    unit == :box or kg_per_box is none, "can't have a kg_per_box, since it isn't a rate per box"

pub Agreement is csv.Csv { reference as "agreement" }

pub table suits(work: Work, unit: Unit) -> Bool {
  _                                   | :sum or :each    => true
  :excavation                         | :m or :m2 or :m3 => true
  :cleaning or :reporting or :storage | :kg              => true
  :storage                            | :box             => true
  _                                   | _                => false
}

// Reads CSV with the columns agreement, work, covers, unit and price, and perhaps kg_per_box.
pub fn read_agreements(text: Str) -> List<Agreement>
    fails MissingColumn | JoinedRows | csv.ParseError | csv.RecordError {
  read_register<Agreement>(text, ["kg_per_box"])
}
