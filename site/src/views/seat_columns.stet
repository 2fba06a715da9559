// The schedule and the score sheet both have a heading for each row, and a column for each seat.
import fields
import extra/data_table { Column }
import ../rules/seats { Seat, all_seats }
import ../words

pub data NumberedRow { number: Size, heading: Text }

pub NumberedRow is fields.Fields

pub fn columns_for_seats(first_label: Str) -> List<Column> {
  [data_table.column("heading", first_label, sortable: false)]
    + all_seats.map(seat => data_table.column("{seat}", words.name_of(seat), has_data: false))
}

// Returns none for a column that isn't a seat's: that of the headings, or the scores' actions.
pub fn seat_in(field: Str) -> Seat? { Seat.of(try field.to_int()) }
