import ./office { Event }

// What's printed after the date.
fn sentence(event: Event) -> Text? { copy (try report(News { hour: 0, event }))[11..] }

test sentence {
  :joined(:bea, :records, :tax)           => "Bea Crabb takes a number at Records, for tax."
  :changed_paper(:bea, :address)          => "Bea Crabb stays in line, and will ask for address."
  :left(:ada, :zoning)                    => "Ada Pruitt gives up a place at Zoning."
  :complained(:bea, :health)              => "Bea Crabb has a COMPLAINT for Health, about the complaint form."
  :paid(:kid, :sidewalk)                  => "KID pays Mr. Sloe $4 for sidewalk."
  :paid(:ada, :sidewalk)                  => none
  :turned_away(:kid, :tax, :missing(:id)) => `KID is DENIED tax: "And where is your Vendor ID?"`
  :turned_away(:kid, :id, :cannot_pay)    => `KID is DENIED id: "It's $3, and we don't take lemons."`
  :turned_away(:zed, :id, :unwanted)      => "Zed Crabb checks the family's schedule, and won't pay for id."
  :stamped(:kid, :permit)                 => "KID gets a stamp: [LEMONADE STAND PERMIT * APPROVED]"
  :dismissed(:kid, :photos)               => "KID is free again."
  :dismissed(:zed, :photos)               => none
  :expired(:you, :id)                     => "Your id has EXPIRED."
  :expired(:pruitt, :id)                  => "The Pruitts' id has expired."
  :morning                                => "After a night on the floor, each family gets $5."
}

test objection {
  :at_the_window(:kid)       => "KID is at the window, and the clerk hasn't finished."
  :not_in_line(:kid)         => "KID isn't in a line."
  :already_complaining(:kid) => "KID already has a complaint to make."
  :complained_today          => "A family may only complain once a day."
  :out_of_forms              => "You've used all your complaint forms."
}
