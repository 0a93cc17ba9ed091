fn names(layers: [Layer], tone: Tone) -> List<Text> {
  layers.filter(layer => layer.tone == tone).map(layer => layer.name)
}

test "every feature is drawn, and no two of its choices look alike" {
  for choice in Choice.all {
    expect names(close_up(choice, []), :lit).has(choice.name)
    expect choice.feature.choices().count(other => shapes_of(other) == shapes_of(choice)) == 1
  }
}

test "a close-up is on the known frame, unless its subject needs another" {
  expect names(close_up(:strut, [:beam]), :solid) == ["high_stays", "beam", "backbone"]
  expect names(close_up(:one_tie, [:beam]), :solid) == ["high_stays", "twin_loop", "backbone"]
}

test "a whole bike marks its guesses" {
  expect names(whole_bike([:beam, :rack]), :guessed) == ["one_leg", "high_stays"]
  expect names(whole_bike([:beam, :rack]), :solid) == ["rack", "beam", "backbone"]
}
