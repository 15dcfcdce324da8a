// Terms for claiming that nothing goes past a cancellation. They're judged against all of the
// feed's cancellations, even those that no node has heard of yet.
import ./filing { Filing }
import ./news { Cancellation, Cancellations, Item, Search, Story }
import ./protocol { Message, ToDesk, ToServer }

// The search wasn't cancelled before story `number`.
pub spec fn allow_story(cancellations: Cancellations, search: Text, number: Int) -> Bool {
  if cancellations.get(search) is some(cancellation) { number <= cancellation.after }
}

// Nor is it a different search from one that's cancelled under its name, whose words decide which
// servers hear of that.
pub spec fn allow_search(
  cancellations: Cancellations,
  search: Frozen<Search>,
  number: Int,
) -> Bool {
  if cancellations.get(search.name) is some(cancellation) {
    number <= cancellation.after and identical(search, cancellation.search)
  }
}

pub spec fn allow_filing(cancellations: Cancellations, filing: Filing) -> Bool {
  allow_search(cancellations, filing.alternative.search, filing.compared_through)
}

pub spec fn allow_cancellation(cancellations: Cancellations, cancellation: Cancellation) -> Bool {
  cancellations.get(cancellation.search.name) is some(listed) and listed.after == cancellation.after
}

pub spec fn allow_item(cancellations: Cancellations, item: Item) -> Bool {
  match item {
    :story(_) => true
    :search(search) => allow_search(cancellations, search, search.saved_after)
    :cancellation(cancellation) => allow_cancellation(cancellations, cancellation)
  }
}

pub spec fn allow_request(cancellations: Cancellations, request: ToServer) -> Bool {
  match request {
    :new_alternative(sent) => allow_search(cancellations, sent.search, sent.search.saved_after)
    :handover(filing) => allow_filing(cancellations, filing)
    :cancellation(sent) => allow_cancellation(cancellations, sent)
    :story(_) | :latest_is(_) | :question(_) | :answer(_) => true
  }
}

pub spec fn allow_report(cancellations: Cancellations, report: ToDesk) -> Bool {
  match report {
    :matched(search, story) => allow_story(cancellations, search, story)
    :moved(move) => allow_story(cancellations, move.alternative.search, move.after)
    :filed(_, _) | :what_is_latest(_) => true
  }
}

pub spec fn allow_message(cancellations: Cancellations, message: Message) -> Bool {
  match message {
    :to_server(_, request) => allow_request(cancellations, request)
    :to_desk(report) => allow_report(cancellations, report)
  }
}

pub spec fn allow_messages(cancellations: Cancellations, messages: [Message]) -> Bool {
  every message in messages { allow_message(cancellations, message) }
}

// The filing's search is cancelled, and it has been compared with all of its word's stories before
// that.
pub spec fn allow_dropping(
  cancellations: Cancellations,
  filing: Filing,
  news: [Frozen<Story>],
) -> Bool {
  cancellations.get(filing.alternative.search.name) is some(cancellation)
    and every i, story in news {
      if i < cancellation.after and story.words.has(filing.word) { i < filing.compared_through }
    }
}
