// Why the desk's messages give each server its share of the stories, in turn.
part of desk

proof fn no_story_is_due(
  cluster: Cluster,
  id: Int,
  latest: Int,
  messages: [Message],
  news: [Frozen<Story>],
) {
  require every message in messages {
    (message is :to_server(_, :new_alternative(sent)) and sent.search.saved_after == latest)
      or (message is :to_server(_, :cancellation(sent)) and sent.after == latest)
  }

  claim cluster.is_share(id, latest, messages, latest, news)

  if messages.size > 0 { no_story_is_due(cluster, id, latest, messages[1..], news) }
}

proof fn story_is_shared(
  cluster: Cluster,
  id: Int,
  story: Frozen<Story>,
  messages: [Message],
  news: [Frozen<Story>],
) {
  require is_numbered(news),
    1 <= story.number <= news.size,
    identical(story, news[story.number - 1])
  require every message in messages {
    message is :to_server(_, :story(sent)) and identical(sent, story)
  }

  spec copies = messages.count(message => message.is_for(id))
  claim if copies == 0 {
    cluster.is_share(id, story.number, messages, story.number, news)
  }

  claim if copies == 1
      or (copies == 0 and every word in story.words { cluster.home_of(word) != id }) {
    cluster.is_share(id, story.number - 1, messages, story.number, news)
  }

  if messages.size > 0 { story_is_shared(cluster, id, story, messages[1..], news) }
}
