import ./samples { belt_of, two_gaps }

const subject = Subject { plan: two_gaps(), inked: belt_of([]), lap: 0, is_at_shelf: false }

fn after_edit(change: Edit) -> Cue {
  :changed(subject, Subject { ..subject, plan: two_gaps().edited(change) })
}

// The spots that have a refusal after this cue, when this edit and then a title have been refused.
fn left_by(cue: Cue, refused: Edit) -> List<Spot> {
  var refusals = Refusals {}
  for heard in [Cue.refused(refused, :narrow), :refused(:retitle(""), :bad_title), cue] {
    refusals.hear(heard)
  }

  Spot.all.filter(spot => refusals.at(spot) is not none)
}

test "each cue takes away just the refusals that it should" {
  (refused, spot) = each((Edit.add_lap, Spot.settings), (Edit.remove(0, 0), Spot.pieces))
  cases: List<(Cue, List<Spot>)> = [
    (:changed(subject, subject), [:title, spot]),
    (:made(:retitle("Gap")), [spot]),
    (after_edit(:retitle("Gap")), [spot]),
    (:typing_title, [:title]),
    (:made(:add_lap), [:title]),
    (after_edit(:add_lap), [:title]),
    (after_edit(:repaint(:night)), [:title]),
    (:changed(subject, Subject { ..subject, inked: belt_of([[(0, 9), (9, 9)]]) }), [:title]),
    (:tool_or_piece_chosen, if spot == :pieces { [:title] } else { [:title, spot] }),
    (:refused(:remove_lap, :too_few_laps), [:settings]),
    (:changed(subject, Subject { ..subject, lap: 1 }), []),
    (:changed(subject, Subject { ..subject, is_at_shelf: true }), []),
  ]

  for (cue, left) in cases { expect left_by(cue, refused) == left }
}
