// The machine's bookings. It makes one small cloud, so it drizzles on one bed a day at most.
import bytes { Bytes }
import ./plot { Bed }

pub const days_ahead = 28

// 0 is today.
pub type Ahead = Size where it < days_ahead

pub type Schedule { pub readonly beds: [Bed?; days_ahead] = [none; days_ahead] }

pub Schedule is Bytes

pub fn Schedule.new() -> Schedule { Schedule {} }

// Books that day for this bed in place of any other, or frees the day if the bed already has it.
pub fn Schedule.toggle(edit self, day: Ahead, bed: Bed) {
  claim @beds[day] == if (old @beds)[day] == some(bed) { none } else { some(bed) }
  claim every other in 0..days_ahead { other == day or @beds[other] == (old @beds)[other] }

  @beds[day] = if @beds[day] == bed { none } else { bed }
}

// Books the first free day, and returns it.
pub fn Schedule.book_next(edit self, bed: Bed) -> Ahead? {
  claim result == (old @beds).find_where(booked => booked is none)
  claim every day in 0..days_ahead {
    @beds[day] == if result == day { some(bed) } else { (old @beds)[day] }
  }

  day = try @beds.find_where(booked => booked is none)
  @beds[day] = bed
  day
}

pub fn Schedule.cancel(edit self, bed: Bed) {
  claim every day in 0..days_ahead {
    @beds[day] == if (old @beds)[day] == some(bed) { none } else { (old @beds)[day] }
  }

  for edit booked in @beds {
    if booked == bed { booked = none }
  }
}

pub fn Schedule.pass_day(edit self) {
  claim every day in 1..days_ahead { @beds[day - 1] == (old @beds)[day] }
  claim @beds[days_ahead - 1] is none

  for day in 1..days_ahead { @beds[day - 1] = @beds[day] }
  @beds[days_ahead - 1] = none
}

test "a day belongs to one bed at most" {
  var schedule = Schedule.new()
  schedule.toggle(1, 0)
  schedule.toggle(1, 2)
  expect schedule.beds[1] == 2
  schedule.toggle(1, 2)
  expect schedule == Schedule.new()
}

test "the next free day is booked, until there are none" {
  var schedule = Schedule.new()
  schedule.toggle(1, 0)
  expect schedule.book_next(2) == 0 and schedule.book_next(2) == 2
  for _ in 3..days_ahead { _ = schedule.book_next(1) }
  expect schedule.book_next(1) is none
  schedule.pass_day()
  expect schedule.book_next(1) == 27
}

test "canceling a bed's days leaves the others" {
  var schedule = Schedule.new()
  for bed in [Bed(0), 1, 0] { _ = schedule.book_next(bed) }
  schedule.cancel(0)
  expect schedule.beds[..3] == [none, some(1), none]
}
