import ../rules/helpers { sample_turns }
import ../rules/review { write_notes }

const guests: [Person] = [:ada, :bruno, :cleo, :dev, :elsa, :femi, :greta, :hugo]

test "a near match isn't given as the reason for a slip if that guest was a stranger" {
  notes = write_notes(sample_turns([(0, 2), (1, 3), (1, 3)]), 8)
  forgot = "Bruno needed Ada, who offered cake and hoped for music on turn 1."
  expect remark(notes[1], guests) == forgot
  expect remark(notes[2], guests) == "{forgot} Dev was only half right."
}
