// The terms in which claims speak of what's saved. None of this runs, and none of it is a rule.
part of state

// ## Posts

pub spec fn Post.names(self, operation_id: Text) -> Bool {
  @needs.has(operation_id) or @provides.has(operation_id)
}

// A post as readers find it. One that's hidden is as if it were deleted.
pub spec fn State.shown_post(self, id: Text) -> Post? {
  post = try @posts.row(id)
  if @hidden_authors.row(post.author_id) is none { post } else { none }
}

// Claims about what must never be shown use this, so that they don't rest on `shown_post`.
pub spec fn State.is_hidden(self, post_id: Text) -> Bool {
  @posts.row(post_id) is some(post) and @hidden_authors.has(post.author_id)
}

// Whether two states differ in nothing but whether one member's posts are hidden.
pub spec fn State.differs_only_in_hiding(self, other: State, member_id: Text) -> Bool {
  identical(State { ..self, hidden_authors: other.hidden_authors }, other)
    and @hidden_authors.differs_only_at(other.hidden_authors, member_id)
}

pub spec fn State.last_deleted_by(self, member_id: Text) -> DeletedPost? {
  @deleted_posts.row(member_id)
}

// Whether two states differ in nothing but one post, and in what one member could bring back.
pub spec fn State.differs_only_in_post(self, other: State, id: Text, member_id: Text) -> Bool {
  identical(State { ..self, posts: other.posts, deleted_posts: other.deleted_posts }, other)
    and @posts.differs_only_at(other.posts, id)
    and @deleted_posts.differs_only_at(other.deleted_posts, member_id)
}

// ## Benches

// What a member has saved. A new member's bench is empty.
pub spec fn State.bench_of(self, member_id: Text) -> Bench {
  stored = @benches.row(member_id) else return Bench {}
  stored.read(private_rows.read_as(member_id)) else Bench {}
}

// Whether two states differ in nothing but benches and build lists.
pub spec fn State.has_same_board(self, other: State) -> Bool {
  identical(State { ..self, benches: other.benches }, other)
}

pub spec fn State.has_same_bench(self, other: State, member_id: Text) -> Bool {
  identical(@benches.row(member_id), other.benches.row(member_id))
}
