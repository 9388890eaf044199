type FrameMs = Int where 1 <= it <= 250

test "a race comes out the same at any frame rate" (reel: Reel, frame_ms: FrameMs) {
  var whole = Screening(reel, [Pilot(:naga, :trickster, reel), Pilot(:hamsa, :ferryman, reel)])
  var framed = copy whole
  frames = 50_000 / frame_ms
  whole.advance(F64(frames * frame_ms))
  for _ in 0..frames { framed.advance(F64(frame_ms)) }
  expect framed.race == whole.race and framed.now() == whole.now()
}

test "a person can't work a pilot's key" {
  var screening = Screening(1, [Pilot(:hamsa, :ferryman, 1)])
  screening.advance(3400.0)
  screening.press(:hamsa)
  screening.press(:naga)
  expect screening.race.out.hamsa.rings == [2000]
  expect screening.race.out.naga.rings == [2800]
}
