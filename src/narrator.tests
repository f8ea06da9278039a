fn told(act: Act) -> Text {
  Tub().after(act).reports.filter_map(report => tell(report)).join(" ")
}

expect told(:handle(:duck, :squeeze)) == "You squeeze the duck. The duck squeaks."
expect told(:put(:soap, :on(:cup))) == "The soap now sits in the cup."

const melted = "The foam is melted, though there's more to scoop."

test "foam that has melted doesn't sag" {
  var tub = Tub()
  for _ in 0..20 { tub = tub.after(:wait).tub }
  expect survey(tub).has(melted)
}
