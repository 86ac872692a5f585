// Proves that asking for a task gives nothing away to someone who may not see it. Nothing calls
// this.
import server/backend { Now, User }
import server/members { Members }
import ./access
import ./state { State }
import ./tasks

type Reply<T, E> = sent(T) | refused(E)

fn reply<T, E>(query: fn() -> T fails E) -> Reply<T, E> {
  :sent(query() catch refusal { return :refused(refusal) })
}

// They get the very refusal that they would if the task had been removed.
pub fn hidden_task_seems_removed(
  edit db: State,
  accounts: Members,
  user: User,
  now: Now,
  id: Text,
) -> ProofOnly<Bool> fails nothing {
  claim result

  stored = db.tasks.get(id) else return proof_only(true)
  before = reply(() => tasks.page_of(db, accounts, user, now, id))
  db.tasks.remove(id)
  after = reply(() => tasks.page_of(db, accounts, user, now, id))
  proof_only(access.may_see(user, stored) or identical(before, after))
}
