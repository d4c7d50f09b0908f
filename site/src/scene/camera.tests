import ../rules/rooms { homes }
import ../showpieces { showpiece }

test "the camera starts and ends wide, never jumps, and keeps the running part in view" {
  var replay = Replay(showpiece(each(homes)))
  var last = shot_of(replay)
  expect last == wide_shot
  while not replay.is_over() {
    replay.tick(16)
    shot = shot_of(replay)
    expect (shot.middle.x - last.middle.x).hypot(shot.middle.y - last.middle.y) < 12.0
    subject = middle_of_part(replay.run, replay.run.current())
    expect (subject.x - shot.middle.x).abs() <= full_width * shot.scale / 2.0 - 50.0
    expect (subject.y - shot.middle.y).abs() <= full_height * shot.scale / 2.0 - 50.0
    last = shot
  }

  expect last == wide_shot
}
