// Follows which series the numbers are coming from: the main one, and any that's one client's own.
// src/sequences.stet says what a series and a family are.
import ./sequences { Number }
import ./serials { Identity }

// `last` is the latest number in the series that's being followed. `strays` has those from other
// series that have come since.
type Track { last: Number, strays: Set<Identity> = Set() }

// Whether this number makes two in a row with a stray.
fn Track.is_led_away_by(self, number: Number) -> Bool {
  number.identity.previous() is some(previous) and @strays.has(previous)
}

// - `main` is followed for every client who has no series of their own. It needn't have risen yet.
// - `holders` has how many numbers each client has had from each family.
// - `is_shared` is for good, once two clients have had numbers from a main series that has risen.
// - `members` are the clients who have had a number from the main series, and move with it.
// - `client_lead` is how much more often the client's series was right than the main one.
pub type Books {
  main: Track? = none,
  clients: Map<Text, Track> = Map(),
  holders: Map<Text, Map<Text, Int>> = Map(),
  is_shared: Bool = false,
  members: Set<Text> = Set(),
  client_lead: Int = 0,
}

pub fn Books.new() -> Books { Books {} }

// Takes in a new number, and returns whether the main series goes on from it. `risen` has the
// families in which a number has followed the one before it. `client` is none if it's unknown.
pub fn Books.add(
  edit self,
  number: Number,
  client: Text?,
  risen: Set<Text>,
  is_serial: Bool,
) -> Bool {
  if client is some(name) { @holders.get_or_insert(number.family, Map()).increment(name) }

  // Unless a serial number was asked for, the figure may be anything, as in "4 spot drawings".
  may_count = is_serial or risen.has(number.family)
  if may_count and client is some(name) { @follow_client(name, number, risen, is_serial) }
  if may_count and @joins_main(number, client, risen) {
    @extend_main(number, client, risen)
    return true
  }

  if edit @main is some(main) { main.strays.add(number.identity) }
  false
}

// A client's serial numbers keep to a series that has risen, until two in a row are from another.
fn Books.follow_client(edit self, name: Str, number: Number, risen: Set<Text>, is_serial: Bool) {
  if edit @clients.get(name) is some(usual) {
    is_stray = is_serial
      and risen.has(usual.last.family)
      and usual.last.family != number.family
      and not usual.is_led_away_by(number)
    if is_stray {
      usual.strays.add(number.identity)
      return
    }

    if usual.last.identity.series == number.identity.series { @client_lead += 1 }
    if @main?.last.identity.series == number.identity.series { @client_lead -= 1 }
  }

  @clients[name] = Track { last: number }
}

fn Books.joins_main(self, number: Number, client: Text?, risen: Set<Text>) -> Bool {
  main = @main else return true
  if not risen.has(main.last.family) { return true }
  if number.family == main.last.family and not (@is_shared and main.last.is_later_than(number)) {
    return true
  }

  // Two in a row move the main series, unless they're just an outsider's own.
  if main.is_led_away_by(number) {
    return not (@is_shared and client is some(name) and @is_own(name, number))
  }

  // Until one is shared, the main series is whichever client's was used last.
  not @is_shared
    and risen.has(number.family)
    and @holders.get(number.family) is some(holders)
    and holders.all((name, _) => @family_of(name) == number.family)
}

fn Books.extend_main(edit self, number: Number, client: Text?, risen: Set<Text>) {
  holders = @holders.get(number.family)?.size else 0
  if @main?.last.family != number.family {
    // A series that just one client has had may be theirs alone, so the others aren't tied to it.
    if not @is_shared or holders < 2 { @members.clear() }
    if @holders.get(number.family) is some(counts) { @members.extend(counts.keys()) }
  }

  if client is some(name) {
    @members.add(name)
    @clients[name] = Track { last: number }
  }

  @is_shared = @is_shared or (holders >= 2 and risen.has(number.family))
  @main = Track { last: number }
}

// Whether this client has had two numbers from that family, which no one else has had any from, and
// none from the main series.
fn Books.is_own(self, name: Str, number: Number) -> Bool {
  not @members.has(name)
    and @holders.get(number.family) is some(holders)
    and holders.size == 1
    and (holders.get(name) else 0) >= 2
}

// Returns the family that this client's numbers are coming from.
pub fn Books.family_of(self, name: Str) -> Text? { @clients.get(name)?.last.family }

// Returns the series of this client's next number. That's none for a new client if each client has
// a series of their own.
pub fn Books.series_for(self, client: Text?) -> Text? {
  is_by_client = not @is_shared and @client_lead > 0
  if client is some(name)
      and @clients.get(name) is some(usual)
      and (is_by_client or @is_own(name, usual.last)) {
    return usual.last.identity.series
  }

  if is_by_client { none } else { @main?.last.identity.series }
}
