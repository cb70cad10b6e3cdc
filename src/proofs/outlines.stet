// Lemmas about poses and slides.
part of outlines

// A shape can be posed first, and slid afterward.
proof fn pose_then_slide(pose: Pose, cape: Shape, view: Shape, other: Shape) {
  require pose.carries_all(Slide { dx: 0, dy: 0 }, cape, view)
  claim upright.fits(view, other) == pose.fits(cape, other)
}

proof fn pose_can_be_undone(pose: Pose, slide: Slide, one: Shape, other: Shape) {
  require pose.carries_all(slide, one, other)
  claim are_alike(other, one)

  dx = if pose.flips_x { slide.dx } else { -slide.dx }
  dy = if pose.flips_y { slide.dy } else { -slide.dy }
  back = if pose.swaps_axes {
    Pose { ..pose, flips_x: pose.flips_y, flips_y: pose.flips_x }
  } else {
    pose
  }

  slide_back = if pose.swaps_axes { Slide { dx: dy, dy: dx } } else { Slide { dx, dy } }

  prove back.carries_all(slide_back, other, one)
}
