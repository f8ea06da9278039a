fn told(act: Act) -> Text {
  Tub().after(act).reports.filter_map(report => tell(report)).join(" ")
}

expect told(:handle(:duck, :squeeze)) == "You squeeze the duck. The duck squeaks."
expect told(:put(:soap, :on(:cup))) == "The soap now sits in the cup."
