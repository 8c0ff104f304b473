test "the frame shows every house whole, however scattered the town" (plan: town.StreetPlan) {
  view = frame(plan.spots)
  for spot in plan.spots {
    expect view[0] <= spot.x - 40 and spot.x + 40 <= view[0] + view[2]
    expect view[1] <= spot.y - 45 and spot.y + 35 <= view[1] + view[3]
  }
}
