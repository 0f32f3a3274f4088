// A room's clock: ending the race's turns, and giving it up when nobody comes back.
part of room

// How long a race is kept while nobody is connected to it, whether it's paused or over.
const deserted_limit = 1h

// How long after the clock ends a turn a `done` may still have been meant for it.
const late_window = 5s

// What became of a `done`. A late one isn't a Refusal, since a failure would undo the room's note
// that the player has been warned.
pub type DoneOutcome = counted | late(running_turn: Int)

pub fn Room.mark_done(edit self, connection: ConnectionId, now: MonotonicTime) -> DoneOutcome {
  claim clock_starts_now(old self, self, now)
  claim respects_the_others(old self, self, connection)

  // Any player in a race can end their turn, and the last to do so ends it for everyone. It never
  // takes more than two tries.
  claim succeeds == is_playing(old self, connection)
  claim if succeeds {
    not waits_for_nobody(self)
      and @seat_of(connection) is some(player)
      and @seats[player].ran_out_at is none
      and if result is :counted { @seats[player].is_done == is_same_turn(old self, self) }
  }

  // The first `done` within 5 seconds of running out of time doesn't count, and every other does.
  claim if succeeds and (old self).seat_of(connection) is some(player) {
    if old @seats[player].ran_out_at is some(ran_out_at) and now <= ran_out_at + 5s {
      @race is some(race)
        and result == :late(race.world.turn)
        and @race == old @race
        and not @seats[player].is_done
    } else {
      result is :counted
    }
  }

  turn = @running_world().turn
  edit seat = @seats[@player_at(connection)]
  if seat.ran_out_at.take() is some(ran_out_at) and now <= ran_out_at + late_window {
    return :late(turn)
  }

  seat.is_done = true
  @end_turn_if_all_done(now)
  :counted
}

pub fn Room.is_due(self, now: MonotonicTime) -> Bool {
  claim result == (has_run_out(self, now) or is_given_up(self, now))

  race = @race else return false
  match race.timer {
    :end_of_turn(deadline) | :giving_up(deadline) => now >= deadline
    :stopped => false
  }
}

// Ends the turn if its time is up, and any orders that were given are sent. Or if nobody has been
// here for an hour, gives the race up, whether it's paused or only kept for its replay.
pub fn Room.watch_clock(edit self, now: MonotonicTime) {
  claim clock_starts_now(old self, self, now)
  claim if old @race is some(was) {
    @race is some(race)
      and race.world.turn == was.world.turn + if has_run_out(old self, now) { 1 } else { 0 }
  }

  // The clock unseats nobody, and only gives a race up once nobody has been here for its hour.
  claim every player, was in old @seats {
    @seats[player].presence
      == if is_given_up(old self, now) {
        :quit
      } else if has_run_out(old self, now) and was.presence is :dropped {
        :away
      } else {
        was.presence
      }
  }

  // Just those who are connected and aren't done run out of time, whatever their rivals have done.
  claim every player, was in old @seats {
    @seats[player].ran_out_at
      == if not has_run_out(old self, now) {
        was.ran_out_at
      } else if was.presence is :here(_) and not was.is_done {
        now
      } else {
        none
      }
  }

  if not @is_due(now) { return }
  if @started_race().timer is :giving_up(_) {
    for edit seat in @seats { seat.presence = :quit }
    return
  }

  for edit seat in @seats {
    if seat.presence is :dropped { seat.presence = :away }
    seat.ran_out_at = if seat.presence is :here(_) and not seat.is_done { now } else { none }
  }

  @end_turn(now)
}

fn Room.end_turn_if_all_done(edit self, now: MonotonicTime) {
  is_all_done = @seats.all(seat => seat.is_done or seat.presence is :away | :quit)
  if is_all_done and @race?.timer is some(:end_of_turn(_)) { @end_turn(now) }
}

fn Room.end_turn(edit self, now: MonotonicTime) {
  proved require @race?.timer is some(:end_of_turn(_))

  edit race = @started_race()
  race.world.edit_value(it => it.play_turn())
  race.time_turn(now)
  for edit seat in @seats { seat.is_done = false }
}

// Gives the players a whole turn's time from now, if there's a turn left to play.
fn Race.time_turn(edit self, now: MonotonicTime) {
  @timer = if @world.is_over() { :stopped } else { :end_of_turn(now + @turn_time) }
}

fn Race.time_absence(edit self, now: MonotonicTime) { @timer = :giving_up(now + deserted_limit) }

// The rest is for claims.

// A new turn gets one turn's time, and so does one that's resumed after a pause.
spec fn clock_starts_now(before: Room, after: Room, now: MonotonicTime) -> Bool {
  if after.race is some(race) and is_attended(after) and race.world.turn <= last_turn {
    was_running = is_attended(before) and before.race?.world.turn == race.world.turn
    was_running or race.timer == :end_of_turn(now + race.turn_time)
  } else {
    true
  }
}

// The players who are here would sit out the clock for nothing.
spec fn waits_for_nobody(it: Room) -> Bool {
  it.race is some(race)
    and race.world.turn <= last_turn
    and is_attended(it)
    and every seat in it.seats { seat.is_done or seat.presence is :away | :quit }
}

spec fn has_run_out(it: Room, now: MonotonicTime) -> Bool {
  it.race is some(race) and race.timer is :end_of_turn(deadline) and now >= deadline
}

spec fn is_given_up(it: Room, now: MonotonicTime) -> Bool {
  it.race is some(race) and race.timer is :giving_up(deadline) and now >= deadline
}
