import ./samples { black_count, fly, hovering }

test "a silhouette is the union of its parts' silhouettes" {
  rig = fly()
  parts = Part.all.map(part => rig.draw(hovering(), [part]))
  for i, whole in rig.draw(hovering()) {
    expect parts.all(part => 0 < black_count(part[i]) < black_count(whole))
    expect whole
      == Mask.of_pixels(whole.extent, (x, y) => parts.any(part => part[i].is_black(x, y)))
  }
}

test "an unknown part isn't drawn" {
  rig = fly()
  expect rig.draw(hovering().without(:left_wing)) == rig.draw(hovering(), [:body, :right_wing])
  expect rig.draw(hovering().without(:body)).all(mask => black_count(mask) == 0)
}

test "from above, a fly that heads to the right has its left wing at the top" {
  level = samples.pose_of([0.0; 12])
  top = fly().draw(level.without(:right_wing))[2]
  expect top.is_black(50, 15) and not top.is_black(50, 75)
  expect top.is_black(28, 45) and not top.is_black(72, 45)  // The abdomen is longer than the head.
}
