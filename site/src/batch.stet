// The rows that are pasted or typed at one time, whose dates are judged together.
import time { Date }
import ./cells { Calendar, fits_only_other_order, read_certain_date, read_date }
import ./sheet { Row }

pub type Batch {
  pub readonly rows: List<Row>,
  pub readonly calendar: Calendar,
  // The first date that's only real with its day and month swapped. It puts all like it in doubt.
  pub readonly misfit: Text?,
}
  claim (@misfit is not none) == @rows.any(row => fits_only_other_order(row.date, @calendar))

pub fn Batch.new(take rows: List<Row>, calendar: Calendar) -> Batch {
  claim result.rows == rows and result.calendar == calendar

  misfit = copy rows.first_where(row => fits_only_other_order(row.date, calendar))?.date
  Batch { rows, calendar, misfit }
}

// It's none if the row has no date, or one whose order is in doubt.
pub fn Batch.date_of(self, row: Row) -> Date? {
  claim result is none or result == read_date(row.date, @calendar)

  if @misfit is none {
    read_date(row.date, @calendar)
  } else {
    read_certain_date(row.date, @calendar.today)
  }
}
