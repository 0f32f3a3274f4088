import random

fn Hub.room(edit self, room_name: Name) -> edit Room fails Refusal {
  room_id = @open(room_name)
  @rooms.at_to_edit(room_id)
}

test "a full server forgets a deserted room, but never one with a player in it" {
  max_rooms = 1000
  var hub = Hub { max_rooms }
  for i in 0..max_rooms { hub.room("r{i}").join("ann", "key", ConnectionId(i)) }
  expect hub.open("extra") fails Refusal.server_full

  hub.room("r7").leave(ConnectionId(7), :dropped, Clock.monotonic())
  hub.room("extra").join("ann", "key", ConnectionId(max_rooms))
  expect hub.rooms.size() == max_rooms and not hub.rooms.any((id, _) => id.name == "r7")
}

const house = House { turn_time: 24h, seed: 1 }

// Leaves a race that nobody is at. Ann's key is "ann".
fn play_and_hang_up(room_name: Name, turns: Int) {
  names: List<Name> = ["ann", "bob", "cat"]
  tickets = names.map(name => join(room_name, name, name))
  tickets[0].start(house)
  for _ in 0..turns {
    for ticket in tickets { _ = ticket.mark_done() }
  }
}

fn is_kept(room_name: Name) -> Bool {
  _ = rejoin(room_name, "ann") catch :wrong_key { return false }
  true
}

test "a full server forgets a finished race before a paused one" with Rooms = new(max_rooms: 3) {
  finished = each(0..3)
  for i in 0..3 {
    play_and_hang_up("r{i}", if i == finished { 24 } else { 23 })
  }

  expect is_kept("r{finished}")

  _ = join(each("extra", "r{finished}"), "dan", "dan")
  for i in 0..3 { expect is_kept("r{i}") == (i != finished) }
}

// A plain model of the table of rooms. Each guest has a name of their own, which is also their key.
type Stage = gathering | racing | over | forgotten
data Group { room_name: Name, stage: Stage = :gathering, deserted_for: Duration = 0s }
type Guest { name: Name, group: Int, ticket: Ticket?, has_quit: Bool = false }
type Model { groups: List<Group> = [], guests: List<Guest> = [] }

fn Model.names_in(self, group: Int) -> List<Text> {
  @guests.filter_map(guest => if guest.group == group { "{guest.name}" } else { none })
}

fn Model.join(edit self, room_name: Name, name: Name) {
  group = @groups.find_where(it => it.room_name == room_name and it.stage is :gathering | :racing)
    else @groups.size
  if group == @groups.size { @groups.push(Group { room_name }) }
  if @groups[group].stage is :racing {
    expect join(room_name, name, name) fails Refusal.started
  } else if @names_in(group).size == 6 {
    expect join(room_name, name, name) fails Refusal.room_full
  } else {
    @guests.push(Guest { name, group, ticket: join(room_name, name, name) })
  }
}

fn Model.rejoin(edit self, who: Int, room_name: Name) {
  edit guest = @guests[who]
  edit group = @groups[guest.group]
  if group.stage is :forgotten or group.room_name != room_name {
    expect rejoin(room_name, guest.name) fails Refusal.wrong_key
    return
  }

  guest.ticket = rejoin(room_name, guest.name)
  guest.has_quit = false
  group.deserted_for = 0s
}

fn Model.leave(edit self, who: Int, has_quit: Bool) {
  ticket = @guests[who].ticket.take() else return
  if has_quit { ticket.quit() }
  @guests[who].has_quit = has_quit
  group = @guests[who].group
  if @groups[group].stage is :gathering { _ = @guests.remove(who) }
  if @guests.all(it => it.group != group or it.has_quit) { @groups[group].stage = :forgotten }
}

// Starts a group's race, or has them all come back and play it to its end.
fn Model.move_on(edit self, who: Int) {
  group = @guests[who].group
  if @groups[group].stage is :gathering and @names_in(group).size >= 3 {
    @guests[who].ticket?.start(house)
    @groups[group].stage = :racing
  } else if @groups[group].stage is :racing {
    players = List.filled_by(@guests.size, i => i).filter(i => @guests[i].group == group)
    for player in players { @rejoin(player, @groups[group].room_name) }
    for _ in 1..=24 {
      for player in players { _ = @guests[player].ticket?.mark_done() }
    }

    @groups[group].stage = :over
  }
}

// Has a whole group hang up, and lets the time pass.
fn Model.take_a_break(edit self, who: Int, time: Duration) {
  leaving = @guests[who].group
  for guest in reverse 0..@guests.size {
    if @guests[guest].group == leaving { @leave(guest, has_quit: false) }
  }

  _ = tasks.within(time, run_clocks)
  for group, edit it in @groups {
    if @guests.any(guest => guest.group == group and guest.ticket is not none) { continue }
    it.deserted_for += time
    if it.deserted_for >= 1h { it.stage = :forgotten }
  }
}

fn Model.check(self) {
  kept = @groups.count(it => it.stage is not :forgotten)
  expect shared_state.read(Rooms, hub => hub.rooms.size()) == kept
  for guest in @guests {
    ticket = guest.ticket else continue
    (stage, names, viewer) = match ticket.view() {
      :lobby(gathered) => (Stage.gathering, gathered, gathered.find(guest.name) else -1)
      :racing(seen, _) => (Stage.racing, seen.setup.players.map(it => it.name), Int(seen.player))
      :over(race, player) => (Stage.over, race.setup.players.map(it => it.name), Int(player))
    }

    expect stage == @groups[guest.group].stage
    expect names == @names_in(guest.group) and names[viewer] == guest.name
  }
}

test "each key opens its own seat for as long as its race is kept, whatever rematches follow" (
  seed: u64,
) with Rooms = new(max_rooms: 1000) {
  var rng = random.new(seed), model = Model {}
  for step in 0..150 {
    room_name: Name = if rng.chance(0.8) { "den" } else { "attic" }
    if model.guests.is_empty() or rng.chance(0.25) {
      model.join(room_name, "p{step}")
    } else {
      who = rng.below(model.guests.size)
      match rng.below(30) {
        0 => model.take_a_break(who, if rng.chance(0.5) { 35m } else { 61m })
        1..=6 => model.rejoin(who, room_name)
        7..=19 => model.leave(who, rng.chance(0.6))
        else => model.move_on(who)
      }
    }

    model.check()
  }
}
