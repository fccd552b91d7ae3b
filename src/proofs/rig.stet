// Lemmas for the claims in rig.stet.
part of rig

proof fn detours_save_no_fluid(first: PerLeg<Bay>, via: PerLeg<Bay>, last: PerLeg<Bay>) {
  claim fluid_to_move_all(first, last)
    <= fluid_to_move_all(first, via) + fluid_to_move_all(via, last)

  // It holds of each bay, and so of their sum.
  detour_saves_no_fluid(:nose, first.nose, via.nose, last.nose)
  detour_saves_no_fluid(:left, first.left, via.left, last.left)
  detour_saves_no_fluid(:right, first.right, via.right, last.right)
}

proof fn detour_saves_no_fluid(leg: Leg, first: Bay, via: Bay, last: Bay) {
  claim fluid_to_move(leg, first, last)
    <= fluid_to_move(leg, first, via) + fluid_to_move(leg, via, last)
}
