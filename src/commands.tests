import ./names
import ./stage { Stage }

fn act(line: Str) -> Act? {
  stage = Stage()
  read_act(Context { stage, last_named: none, has_beard: true }, words.split(line))
}

test "moving things" {
  expect act("Put the sponge in the water.") == :put(:sponge, :water)
  expect act("drop soap") == :put(:soap, :water)
  expect act("put the rubber duck back on the sponge") == :put(:duck, :on(:sponge))
  expect act("put the comb on the edge of the tub") == :put(:comb, :edge)
  expect act("take the duck off the sponge") == :put(:duck, :edge)
  expect act("pick up the cup") == :put(:cup, :edge)
  expect act("sail the sponge home") == :put(:sponge, :edge)
  expect act("throw the cloth on the floor") == :put(:washcloth, :floor)
  expect act("wear the cup") == :put(:cup, :head)
}

test "there are many ways to ask for a beard" {
  line = each("put on the foam", "put the foam back on", "scoop", "make a new beard", "wear foam")
  expect act(line) == :put(:foam, :chin)
}

test "handling things, the water and the plug" {
  expect act("wring out the sponge") == :handle(:sponge, :squeeze)
  expect act("turn the duck over") == :handle(:duck, :flip)
  expect act("pour water on the comb") == :handle(:comb, :shower)
  expect act("pour out the cup") == :handle(:cup, :flip)
  expect act("make a big storm") == :splash
  expect act("pull the plug") == :pull_plug
  expect act("put the plug back in") == :replace_plug
}

test "lines that aren't whole commands" {
  expect act("") == none
  expect act("hello duck") == none
  expect act("squeeze") fails names.Muddle.no_name
  expect act("squeeze the piano") fails names.Muddle.unknown_name
  expect act("dunk the duck and the cup") fails names.Muddle.ambiguous(:duck, :cup)
}
