import ./samples { bedtime, nursery_of }

test "a true sighting leaves the nursery as it was" {
  event: Event = each(
    :recognized(:in_crib(:window), :ada),
    :recognized(:wearing(:green), :cleo),
    :mistaken(:wearing(:red), :bo),
    :spotted(:middle, :yellow),
    :bottle(:wearing(:yellow)),
    :small_talk,
  )
  expect event.outcomes(bedtime()) == [bedtime()]
}

test "a false note has no outcome" {
  event: Event = each(
    :recognized(:in_crib(:window), :bo),
    :mistaken(:wearing(:red), :ada),
    :mistaken(:wearing(:blue), :ada),  // Nobody is in blue.
    :spotted(:middle, :red),
    :bottle(:in_crib(:door)),
    :changed(:wearing(:blue), :purple),
    :changed(:in_crib(:door), :red),
  )
  expect event.outcomes(bedtime()).is_empty()
}

test "a change of clothes finds the baby by the old sleeper" {
  expect Event.changed(:wearing(:yellow), :blue).outcomes(bedtime())
    == [nursery_of([:ada, :bo, :cleo], [:red, :blue, :green], :bo)]
}

test "a muddle may or may not be a swap" {
  swapped = nursery_of([:bo, :ada, :cleo], [:yellow, :red, :green], :bo)
  expect Event.swapped(:window, :middle).outcomes(bedtime()) == [swapped]
  expect Event.muddled(:window, :middle).outcomes(bedtime()) == [bedtime(), swapped]
}

test "a shift moves everybody along, and the last one around" {
  expect Event.shifted(:toward_door).outcomes(bedtime())
    == [nursery_of([:cleo, :ada, :bo], [:green, :red, :yellow], :bo)]
  expect Event.shifted(:toward_window).outcomes(bedtime())
    == [nursery_of([:bo, :cleo, :ada], [:yellow, :green, :red], :bo)]
}
