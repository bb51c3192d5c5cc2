// What each season's errand is, why anyone wants it done, and how it turned out.
import ../rules/calendar { Ball }

// An errand can be done by a crab who is turned away, and left undone in many ways. So the last two
// fields say nothing of the vote, and `not_done` doesn't say what happened instead.
pub data Brief { task: Str, reason: Str, done: Str, not_done: Str }

pub fn brief(ball: Ball) -> Brief {
  match ball {
    :reef => Brief {
      task: "Leave the Admiral disgraced.",
      reason: "He has told the lobster pot story at nineteen balls running, and the committee can think of no other way to stop him.",
      done: "The Admiral is in no position to tell stories. The committee sends you a fruit basket, unsigned.",
      not_done: "The Admiral still has the floor. The committee has begun, very quietly, to cry.",
    }
    :scandal => Brief {
      task: "Leave at least three originals disgraced.",
      reason: "The Reef Gazette has already printed “THREE IN DISGRACE”, and can’t afford the ink for a correction.",
      done: "For the first time in its history, the Gazette has not exaggerated. The editor has to lie down.",
      not_done: "The Gazette’s staff are up all night, crossing out “THREE” by hand.",
    }
    :treasury => Brief {
      task: "Leave the Taxman adored, with a reputation of at least +5.",
      reason: "His mother is coming, and he has been telling her for forty years that he’s popular.",
      done: "The Taxman’s mother sees it all, and says that she always knew. She hadn’t.",
      not_done: "The Taxman’s mother counts his admirers twice, and asks how his brother is getting on.",
    }
    :bare => Brief {
      task: "Enter the ball wearing nothing, and leave the Duchess talked about.",
      reason: "The Duchess has bet the cloakroom attendant that no crab would dare, and that there can be only one opinion of her.",
      done: "The cloakroom attendant wins the Duchess’s second-best tiara, and hands you nothing to put back on.",
      not_done: "It was both halves of the bet or neither. The cloakroom attendant now owes the Duchess forty coats.",
    }
    :costume => Brief {
      task: "Have the Admiral made to wear the pom-poms.",
      reason: "He comes to every costume ball as an admiral. This year, his crew have had a collection.",
      done: "The Admiral shakes a pom-pom, and the whole fleet turns left. His crew have never been so happy.",
      not_done: "There isn’t a pom-pom on the Admiral. His crew would like their collection back.",
    }
  }
}

pub fn done_or_not(is_done: Bool) -> Str {
  if is_done { "Errand done" } else { "Errand not done" }
}
