// The words for each deed.
import ../rules/citizens { Neighbor, celebrities }
import ../rules/deeds { Deed }
import ./names { caption }

// The last two fields are what the host and the onlooker say at the ball, to whoever they believe
// did it. That could be anyone, so neither may name a celebrity.
pub data Script { offer: Str, gossip: Str, story: Str, host_says: Str, onlooker_says: Str }

pub fn remark(deed: Deed, witness: Neighbor) -> Str {
  if witness == deed.place.host { script(deed).host_says } else { script(deed).onlooker_says }
}

pub fn script(deed: Deed) -> Script {
  match deed {
    :order_queue => Script {
      offer: "Order the queue into line",
      gossip: "drilled the bakery queue",
      story: "You bellow “Form ranks!” and the queue snaps into order of height. Otto, who has no bones and was at the front, ends up last.",
      host_says: "My customers still salute the scones. I can’t thank you enough.",
      onlooker_says: "I had been in that queue since Tuesday.",
    }
    :model_icing => Script {
      offer: "Promise to model her icing",
      gossip: "promised to model the bakery’s icing",
      story: "You let it be known that this season one will be wearing dessert. Polly has to sit down. Otto offers to deliver the press releases.",
      host_says: "I’ve told everyone that you’re wearing my sugar kelp tonight.",
      onlooker_says: "I delivered nine hundred leaflets about your hat.",
    }
    :bless_dough => Script {
      offer: "Bless the sourdough",
      gossip: "blessed the sourdough",
      story: "You bow very low over the dough and mumble. It rises at once, keeps on rising, and absorbs Otto’s mailbag.",
      host_says: "It’s still rising! We’ve had to rent next door.",
      onlooker_says: "People keep finding their letters in their toast.",
    }
    :sweep_crumbs => Script {
      offer: "Sweep up the crumbs",
      gossip: "swept the bakery",
      story: "You sweep the floor, mostly into your mouth. It comes up beautifully.",
      host_says: "You left my floor lovely. Slightly licked, but lovely.",
      onlooker_says: "I saw you eating off a floor. I don’t judge.",
    }
    :climb_cake => Script {
      offer: "Climb the wedding cake",
      gossip: "climbed the wedding cake",
      story: "You reach the third tier before it gives way. Otto, who wasn’t invited to that wedding, applauds with all eight arms.",
      host_says: "Three tiers. Three days’ work. Here is the bill.",
      onlooker_says: "The cake! I think about it whenever I’m sad.",
    }
    :escort_mail => Script {
      offer: "Promise to escort the mail",
      gossip: "promised to escort the mail",
      story: "You vow to guard the mail in person, bristling with staghorn, starting at the ball. Maureen has lost six kegs to pirates, and weeps.",
      host_says: "The night mail leaves at twelve, through the shark trench. You’re in front.",
      onlooker_says: "I’ve ordered the good rum, now that you’re guarding it.",
    }
    :sign_fan_mail => Script {
      offer: "Answer the fan mail",
      gossip: "answered the fan mail",
      story: "You shrug off eleven sacks of letters with one word, “No”, and Otto can see his floor again. One of the letters was Maureen’s.",
      host_says: "I have a floor! It’s parquet!",
      onlooker_says: "Fourteen pages, I wrote you. In verse.",
    }
    :untax_ink => Script {
      offer: "Abolish the tax on ink",
      gossip: "moved the ink tax onto beer",
      story: "You abolish the tax on ink. Asked where the money will come from, you panic and say “beer”.",
      host_says: "I can afford to be startled again. Bless you.",
      onlooker_says: "A tax. On beer. Come closer, I want to remember your smell.",
    }
    :lick_stamps => Script {
      offer: "Lick the stamps",
      gossip: "licked the stamps",
      story: "Everything down here is wet already, but Otto appreciates the gesture.",
      host_says: "Not one stamp has come off. Well, not all of them.",
      onlooker_says: "You smelled of glue for a week. It’s no business of mine.",
    }
    :read_postcards => Script {
      offer: "Read the postcards aloud",
      gossip: "read the postcards aloud",
      story: "You do all the voices. Several of the cards are from Otto, to a rubber glove that he once met.",
      host_says: "What the glove and I had was private.",
      onlooker_says: "Do the glove one again. Go on.",
    }
    :stop_brawl => Script {
      offer: "Break up a brawl",
      gossip: "broke up a brawl",
      story: "You wade in with both claws flailing, and the brawlers stop to stare. Pablo had nearly finished sketching them.",
      host_says: "Not a stool broken since. Your first one’s on the house.",
      onlooker_says: "It was to be my great battle scene. Now it’s a picnic.",
    }
    :hold_wedding => Script {
      offer: "Promise to conduct her wedding",
      gossip: "promised to conduct the conger’s wedding",
      story: "You agree to marry Maureen to her conger at the ball, in a full tube-sponge miter. Pablo is booked to paint it.",
      host_says: "This is Derek. We’ve written our own vows. They’re four hours long.",
      onlooker_says: "Hold the blessing just so. I shall only need until dawn.",
    }
    :lose_accounts => Script {
      offer: "Lose her accounts",
      gossip: "lost the tavern’s accounts",
      story: "You drop nine years of accounts down a vent. The only page that floats back up is Pablo’s bar tab.",
      host_says: "Nine years of taxes, gone. I’ve named a pie after you.",
      onlooker_says: "She had forgotten that tab. I’ve had to sell my other beret.",
    }
    :wash_glasses => Script {
      offer: "Wash the glasses",
      gossip: "washed the glasses",
      story: "You wash every glass in the house. Drying them takes longer.",
      host_says: "Nice work on the glasses. They’re nearly dry.",
      onlooker_says: "You took my glass away. It was empty, but still.",
    }
    :skip_bill => Script {
      offer: "Buy a round, then leave",
      gossip: "bought a round and left",
      story: "“Drinks for everyone!” you cry, and go out sideways through the smokehouse. Pablo has the best night of his life.",
      host_says: "Two hundred and twelve drinks. I’ve brought the slate, and my cousins.",
      onlooker_says: "My patron! I remember nothing, and I owe it all to you.",
    }
    :pose => Script {
      offer: "Pose for a heroic portrait",
      gossip: "posed for six hours",
      story: "You hold one noble pose for six hours, being stuck. It’s Pablo’s masterpiece. It was also Shelley’s appointment.",
      host_says: "The portrait is forty feet high. It’s being delivered to your house.",
      onlooker_says: "Six hours I waited, holding my smile open.",
    }
    :declare_genius => Script {
      offer: "Declare him a genius",
      gossip: "saw genius in a drop cloth",
      story: "You swoon backward before a canvas and call it genius. It’s the drop cloth. The painting beside it was Shelley’s.",
      host_says: "I paint only drop cloths now. I have put you down for twelve.",
      onlooker_says: "You hung your coat on my self-portrait.",
    }
    :fund_arts => Script {
      offer: "Promise a grant for the arts",
      gossip: "promised a grant for the arts",
      story: "You announce a grant for the arts, payable in sand dollars at the ball. Both artists begin to spend it at once.",
      host_says: "About the grant. I have already bought a lighthouse.",
      onlooker_says: "I’ve hired sixty more trombones on the strength of your word.",
    }
    :rinse_brushes => Script {
      offer: "Rinse the brushes",
      gossip: "rinsed the brushes",
      story: "You rinse the brushes. The whole bay is mauve for an hour.",
      host_says: "My brushes have never been so clean. It’s unsettling, but thank you.",
      onlooker_says: "I hear that the bay was mauve. I wouldn’t know.",
    }
    :cross_painting => Script {
      offer: "Walk across the masterpiece",
      gossip: "walked across a wet painting",
      story: "You cross the wet canvas on all eight feet, and then go back for your hat. Shelley thinks that it has more rhythm now.",
      host_says: "Eleven years I worked on it. The critics like only your footprints.",
      onlooker_says: "I’ve had your footprints arranged for brass.",
    }
    :demand_encore => Script {
      offer: "Demand an encore",
      gossip: "demanded nine encores",
      story: "You call for an encore, and then for eight more, since nobody tells you how to stop. Finn is on call for the oboist.",
      host_says: "We’ve prepared a tenth encore, just for you. Do sit.",
      onlooker_says: "The oboist may never exhale again.",
    }
    :lend_bells => Script {
      offer: "Lend her the cathedral bells",
      gossip: "lent out the cathedral bells",
      story: "You tell the band to help themselves to the cathedral bells. They rehearse all night, next door to the clinic.",
      host_says: "The bells are a triumph. We did have to take the roof off to get them.",
      onlooker_says: "WHAT? SPEAK UP. I’VE BEEN NEXT DOOR TO YOUR BELLS.",
    }
    :sing_aria => Script {
      offer: "Promise to sing at the ball",
      gossip: "promised to sing at the ball",
      story: "You agree to sing the Drowning Scene at the ball, in the violet frill. Finn has the record, and has bitten it from love.",
      host_says: "You’re on in five minutes. We’ve moved it up an octave.",
      onlooker_says: "I’ve swapped three shifts to hear you sing tonight.",
    }
    :turn_pages => Script {
      offer: "Turn the pages",
      gossip: "turned the pages",
      story: "You turn the pages for the band, and snip only a few of them in half. The symphony is much improved.",
      host_says: "It’s twenty minutes shorter since you turned the pages. Everyone’s grateful.",
      onlooker_says: "I was at that concert. I believe you were too.",
    }
    :enter_tuba => Script {
      offer: "Get stuck in the tuba",
      gossip: "got stuck in the tuba",
      story: "You go in after some dropped change, and come out during the slow movement, at speed. Finn has never had such an interesting case.",
      host_says: "The tuba now plays one note, and it sounds like you.",
      onlooker_says: "I’ve published a paper about you. There are diagrams.",
    }
    :lead_exercises => Script {
      offer: "Promise to lead the keep-fit",
      gossip: "promised to lead the keep-fit",
      story: "You undertake to lead the patients in a keep-fit routine at the ball, with pom-poms. Polly signs up on the spot.",
      host_says: "Here are thirty convalescent sea cucumbers. They’ve been stretching.",
      onlooker_says: "I bought leg warmers for your class, and I haven’t any legs.",
    }
    :sing_lullaby => Script {
      offer: "Sing the ward to sleep",
      gossip: "sang the ward to sleep",
      story: "You sing one note, and the whole ward pretends to be asleep. Polly really is, and her buns burn.",
      host_says: "They’re all still lying very quiet, in case you come back. Marvelous.",
      onlooker_says: "Six trays of buns I lost to your lullaby.",
    }
    :cure_hiccups => Script {
      offer: "Cure the hiccups",
      gossip: "cured the hiccups with an audit",
      story: "You leap out from behind a screen and shout “Audit!” Every hiccup on the ward stops. So, briefly, does Polly.",
      host_says: "Not a hiccup since. Could you come on Thursdays?",
      onlooker_says: "I only came in about a fin. I was kept for three days.",
    }
    :roll_bandages => Script {
      offer: "Roll the bandages",
      gossip: "rolled the bandages",
      story: "You roll forty bandages, one of them with a patient still in it.",
      host_says: "Tidy work on the bandages. We found Mr. Limpet in the end.",
      onlooker_says: "I saw you with the bandages. Did they ever find Mr. Limpet?",
    }
    :swap_charts => Script {
      offer: "Shuffle the patients’ charts",
      gossip: "shuffled the patients’ charts",
      story: "You put the charts in order of prettiness. Polly is told that she’s cured, and an urchin is discharged onto your head.",
      host_says: "I have put a jellyfish in a plaster cast because of you.",
      onlooker_says: "Cured, thanks to you! And apparently I’m a young haddock.",
    }
  }
}

test "no remark names a celebrity, since a witness may credit the deed to any of them" {
  deed = each(Deed.all)
  for witness in deed.place.witnesses() {
    expect not celebrities.any(celebrity => remark(deed, witness).contains(caption(celebrity)))
  }
}
