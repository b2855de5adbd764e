// A made-up race that lives in one block of 128 KiB. The track is loaded once at one end, and every
// frame fills the other end with scratch work and then gives it back.
import racing_arena { Arena, Piece }
import random

const block_size = 128 * 1024
const segment_count = 1000
const segment_length = 5000
const sparks_per_car = 44

type Car { name: Text, distance: Int = 0 }

// The arena is kept beside the race, so that a frame's work can edit both.
type Race {
  rng: random.Rng,
  cars: List<Car>,
  segments: List<Piece> = [],
  allocations: Int = 0,
  dropped_sparks: Int = 0,
}

// A segment starts with its speed limit, and the rest of it is scenery.
fn Race.load_track(edit self, edit arena: Arena) {
  for _ in 0..segment_count {
    segment = arena.allocate(:track, 32 + @rng.below(160), alignment: 16)
    edit bytes = arena.bytes(segment)
    for edit byte in bytes { byte = u8(@rng.below(256)) }
    bytes.store_le32(0, u32(200 + @rng.below(400)))
    @segments.push(segment)
  }
}

fn Race.track_checksum(self, arena: Arena) -> u64 {
  var checksum: u64 = 0
  for segment in @segments {
    for byte in arena.bytes(segment) { checksum = checksum *% 31 +% u64(byte) }
  }

  checksum
}

// Works out a car's speed on a copy of its segment, which is released before this returns.
fn Race.plan_speed(edit self, edit arena: Arena, distance: Int) -> Int {
  segment = @segments[distance / segment_length % segment_count]
  arena.run_frame((edit planning) => {
    plan = planning.allocate(:scratch, segment.size, alignment: 64)
    @allocations += 1
    planning.edit_two(segment, plan, (edit source, edit target) => target.copy_from(source))
    Int(planning.bytes(plan).load_le32(0)) - @rng.below(100)
  })
}

// Sparks last until the frame ends. They're only for show, so one that doesn't fit is left out.
fn Race.throw_sparks(edit self, edit arena: Arena) {
  for _ in 0..sparks_per_car {
    spark = arena.allocate(:scratch, 8 + @rng.below(56), alignment: 8) catch :no_room {
      @dropped_sparks += 1
      continue
    }

    arena.bytes(spark).fill(0xff)
    @allocations += 1
  }
}

fn Race.advance(edit self, edit arena: Arena) {
  // The sparks come last, so that they can't crowd out the driving.
  for index in 0..@cars.size {
    @cars[index].distance += @plan_speed(edit arena, @cars[index].distance)
  }

  for _ in 0..@cars.size { @throw_sparks(edit arena) }
}

fn run_race(frames: Size) {
  names = ["Comet", "Dart", "Ember", "Flash", "Gale", "Hornet", "Ibis", "Jet"]
  cars = names.map(name => Car { name })
  var arena = Arena(block_size), race = Race { rng: random.new(7), cars }

  race.load_track(edit arena)
  checksum = race.track_checksum(arena)
  for _ in 0..frames { arena.run_frame((edit frame) => race.advance(edit frame)) }

  winner = race.cars.max_by(car => car.distance) else panic("the race has cars")
  laps = winner.distance / (segment_count * segment_length)
  condition = if race.track_checksum(arena) == checksum { "intact" } else { "DAMAGED" }
  Console.print("{winner.name} wins after {laps} laps and {frames} frames")
  Console.print("Scratch pieces: {race.allocations} granted, {race.dropped_sparks} refused")
  Console.print("Peak: {arena.peak()} of {arena.capacity()} bytes")
  Console.print("Track: {arena.used(:track)} bytes, {condition}")
  Console.print("Scratch: {arena.peak_of(:scratch)} bytes at most, {arena.used(:scratch)} now")
}

fn main() { run_race(100_000) }
