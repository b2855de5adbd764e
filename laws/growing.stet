// Where a growing piece lies, and what closing it does.
part of proved

pub fn start_is_placed_or_refused_as_a_request_is(
  edit arena: Arena,
  edit twin: Arena,
  request: Request,
) -> Bool {
  proved require identical(arena, twin)

  claim succeeds and result

  expected = reply_to_request(edit twin, request)
  growing = start_growing(edit arena, request) catch refusal {
    return expected == :refused(refusal)
  }

  expected == :placed(arena.offset_of(growing), arena.size_of(growing))
    and arena.used(request.end) == twin.used(request.end)
}

// Whatever an open growing piece has been through, a resize gets the answer that its first request
// would get with the new size, if the piece weren't there.
pub fn resize_is_placed_or_refused_as_a_request_is(
  edit arena: Arena,
  edit given: Given,
  request: Request,
  calls: [Call],
  size: Int,
) -> Bool {
  claim if succeeds { result }

  growing = start_growing(edit arena, request)
  attempt_all(edit arena, edit given, calls)
  arena.resize(growing, size) catch Refusal(refusal) {
    arena.cancel(growing)
    return reply_to_request(edit arena, Request { ..request, size }) == :refused(refusal)
  }

  answer = Reply.placed(arena.offset_of(growing), arena.size_of(growing))
  used = arena.used(request.end)
  arena.cancel(growing)
  reply_to_request(edit arena, Request { ..request, size }) == answer
    and arena.used(request.end) == used
}

pub fn growing_piece_stays_aligned_and_inside_the_block(
  edit arena: Arena,
  edit given: Given,
  request: Request,
  calls: [Call],
) -> Bool {
  claim if succeeds { result }

  growing = start_growing(edit arena, request)
  attempt_all(edit arena, edit given, calls)
  offset = arena.offset_of(growing)
  offset % request.alignment == 0 and offset + arena.size_of(growing) <= arena.capacity()
}

pub fn cancel_gives_back_every_byte(
  edit arena: Arena,
  edit given: Given,
  request: Request,
  calls: [Call],
) -> Bool {
  claim if succeeds { result }

  used = arena.used(request.end)
  growing = start_growing(edit arena, request)
  attempt_all(edit arena, edit given, calls)
  arena.cancel(growing)
  arena.used(request.end) == used
}

// Each use of a growing piece claims to refuse one that isn't open.
pub fn closed_growing_piece_is_released_for_good(
  edit arena: Arena,
  edit given: Given,
  request: Request,
  closer: Call,
  calls: [List<Call>; 2],
) -> ProofOnly<Bool> {
  claim if succeeds { result }

  growing = start_growing(edit arena, request)
  attempt_all(edit arena, edit given, calls[0])
  match closer {
    :finish(_) => _ = arena.finish(growing)
    :cancel(_) => arena.cancel(growing)
    :rewind(at) if given.marks.get(at) is some(mark) and mark.end == request.end =>
      arena.rewind(mark)
    else => return proof_only(true)
  }

  attempt_all(edit arena, edit given, calls[1])
  proof_only(not arena.is_growing(growing))
}

fn reply_to_request(edit arena: Arena, request: Request) -> Reply {
  piece = allocate(edit arena, request) catch refusal { return :refused(refusal) }
  :placed(piece.offset, piece.size)
}
