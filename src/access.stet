// Who may do what. A handler's first parameter is one of these callers, or any signed-in member.
import server/http
import server/members { Members }
import server/verbs

// `rank` is the member's role in server/members, where a higher one includes those below it.
pub table Role | rank: Int {
  household    | 0
  librarian    | 1
  operator     | 2
}

pub fn Role.of_rank(rank: Int) -> Role {
  Role.all.first_where(role => role.rank == rank) else panic("a member is only given a Role's rank")
}

pub type Operator = http.Staff<Text>
pub type Librarian = verbs.HasRole<Text, 1>

pub fn is_operator(all: Members, id: Str) -> Bool { all.get(id)?.role == Role.operator.rank }

pub fn count_operators(all: Members) -> Int {
  all.list().items.count(member => member.role == Role.operator.rank)
}
