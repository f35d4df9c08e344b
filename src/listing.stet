// Puts the steps and the oven's rows into the one list that the cook reads.
import ./heating { OvenRow }
import ./schedule { Slot }

// `slot` is the index of the row's step, or of the first step that an oven row is for.
pub data Row { start: Int, slot: Size, oven: OvenRow? }

// The rows are the steps and the oven rows, each at its own time, and nothing else.
pub spec fn lists_everything_once(rows: [Row], slots: [Slot], oven_rows: [OvenRow]) -> Bool {
  every row in rows {
    row.slot < slots.size
      and if row.oven is some(task) {
        oven_rows.has(task) and row.slot == task.slot and row.start == task.start
      } else {
        row.start == slots[row.slot].start
      }
  }
    and every index in 0..slots.size {
      rows.count(row => row.oven is none and row.slot == index) == 1
    }
    and every task in oven_rows {
      rows.count(row => row.oven == task) == oven_rows.count(other => other == task)
    }
}

// The rows go by time, the steps keep their order, and an oven row is above the steps of its
// minute.
pub spec fn is_in_reading_order(rows: [Row]) -> Bool {
  every i in 0..rows.size {
    every j in i + 1..rows.size {
      rows[i].start <= rows[j].start
        and if rows[i].oven is none {
          if rows[j].oven is none {
            rows[i].slot <= rows[j].slot
          } else {
            rows[i].start < rows[j].start
          }
        }
    }
  }
}

pub fn list_rows(slots: [Slot], oven_rows: [OvenRow]) -> List<Row> {
  proved require schedule.is_in_time_order(slots)
  proved require every task in oven_rows { task.slot < slots.size }

  claim lists_everything_once(result, slots, oven_rows)
  claim is_in_reading_order(result)

  var rows = oven_rows.map(task => Row { start: task.start, slot: task.slot, oven: task })
  for index, slot in slots {
    rows.push(Row { start: slot.start, slot: index, oven: none })
  }

  rows.sort_by(row => (row.start, row.oven is none, row.slot))
  rows
}
