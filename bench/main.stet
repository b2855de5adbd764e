// The load that the arena is tuned on, written as a game would write it. A track of 20,000 pieces
// lies in a block of 64 MiB, and each frame makes 400 scratch requests for 20 cars. The argument is
// the number of frames.
import racing_arena { Arena, Piece }
import random

const block_size = 64 << 20
const segment_count = 20_000
const car_count = 20
const pieces_per_car = 19
const plan_size = 64

// The requests are drawn before the race, so that its time is the arena's and not the generator's.
const request_count = 4096

type Request { size: Int, alignment: Int }
type Car { segment: Int, next_request: Int }

type Race {
  segments: List<Piece>,
  requests: List<Request>,
  cars: List<Car>,
  kept: List<Piece> = [],
  checksum: u64 = 0,
}

fn Race.new(edit arena: Arena) -> Race {
  var rng = random.new(7), segments = List<Piece>()
  for _ in 0..segment_count {
    segment = arena.allocate(:track, 64 + rng.below(3937), alignment: 16)
    arena.bytes(segment).fill(u8(rng.below(256)))
    segments.push(segment)
  }

  requests = List.filled_by(request_count + pieces_per_car, _ => {
    Request { size: 8 + rng.below(493), alignment: [4, 8, 16, 64][rng.below(4)] }
  })

  cars = List.filled_by(car_count, _ => {
    Car { segment: rng.below(segment_count), next_request: rng.below(request_count) }
  })

  Race { segments, requests, cars }
}

// Reads a copy of the start of a segment, which is released before this returns.
fn Race.plan(edit self, edit arena: Arena, segment: Piece) {
  arena.run_frame((edit planning) => {
    plan = planning.allocate(:scratch, plan_size, alignment: 64)
    planning.edit_two(segment, plan, (edit source, edit target) => {
      target.copy_from(source[..plan_size])
    })

    bytes = planning.bytes(plan)
    for at in 0..plan_size by 8 { @checksum +%= bytes.load_le64(at) }
  })
}

fn Race.take_pieces(edit self, edit arena: Arena, first_request: Int, word: u64) {
  for request in @requests[first_request..first_request + pieces_per_car] {
    piece = arena.allocate(:scratch, request.size, request.alignment)
    arena.bytes(piece).store_le64(0, word +% u64(piece.offset))
    @kept.push(piece)
  }
}

fn Race.advance(edit self, edit arena: Arena, number: u64) {
  for index in 0..@cars.size {
    car = @cars[index]
    @plan(edit arena, @segments[car.segment])
    @take_pieces(edit arena, car.next_request, number)
    @cars[index] = Car {
      segment: (car.segment + 1) % segment_count,
      next_request: (car.next_request + pieces_per_car) % request_count,
    }
  }

  for piece in @kept { @checksum +%= arena.bytes(piece).load_le64(0) }
  @kept.clear()
}

fn main() {
  frames = (Env.args().first() else "1000000").to_u64() else panic("give a number of frames")
  var arena = Arena(block_size)
  var race = Race(edit arena)
  for number in 0..frames {
    arena.run_frame((edit frame) => race.advance(edit frame, number))
  }

  Console.print("Checksum: {race.checksum} after {frames} frames")
  Console.print("Peak: {arena.peak()} of {arena.capacity()} bytes")
  Console.print("Track: {arena.used(:track)} bytes")
  Console.print("Scratch: {arena.peak_of(:scratch)} bytes at most")
}
