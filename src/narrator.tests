fn told(act: Act) -> Text {
  Tub().after(act).reports.filter_map(report => tell(report)).join(" ")
}

expect told(:handle(:duck, :squeeze)) == "You squeeze the duck. The duck squeaks."
expect told(:put(:soap, :on(:cup))) == "The soap now sits in the cup."

const melted = "The foam is melted, though there's more to scoop."

test "foam that has melted doesn't sag" {
  var tub = Tub()
  for _ in 0..20 { tub = tub.after(:wait).tub }
  expect survey(tub).has(melted)
}

test "however the foam melts, and however old it is, that's all there is to see" (
  seed: Int,
  acts: List<Act>,
) {
  var tub = Tub(seed)
  for _ in 0..each(0, 11, 12, 13) { tub = tub.after(:wait).tub }
  for act in acts + [:handle(:foam, each(:dunk, :squeeze, :shower))] {
    tub = tub.after(act).tub
    expect survey(tub).has(melted) == (tub.place(:foam) is :gone)
  }
}
