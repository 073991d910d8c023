// Evenings are counted from 0, which is Monday 1 July. A night has the number of its evening.

pub table Weekday | title: Str {
  monday          | "Monday"
  tuesday         | "Tuesday"
  wednesday       | "Wednesday"
  thursday        | "Thursday"
  friday          | "Friday"
  saturday        | "Saturday"
  sunday          | "Sunday"
}

pub fn weekday_of(evening: Int) -> Weekday { Weekday.all[evening.floor_mod(7)] }

pub fn week_of(evening: Int) -> Int { evening.floor_div(7) }

pub fn Weekday.next(self) -> Weekday { weekday_of(Int(self) + 1) }

expect weekday_of(0) == :monday and weekday_of(13) == :sunday
expect week_of(6) == 0 and week_of(7) == 1
expect Weekday.sunday.next() == :monday
