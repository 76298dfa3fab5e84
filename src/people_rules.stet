// The rules about names and invitations, which state.stet names.
import server/saved_state { Tx }
import ./roles
import ./roles { Role }
import ./state { State }

pub fn names_are_set_by_owner_or_manager(before: State, after: State, tx: Tx) -> Bool {
  after.names.all_changes(before.names, (member_id, _, _) => member_id == tx.user_id)
    or tx.role >= Role.manager.rank()
}

// A change to an account edits none of these rows, so this reads them all.
pub fn inviters_are_in_post(after: State, tx: Tx) -> Bool {
  after.inviters.all().to_list().all(((invitee_id, inviter_id)) => {
    tx.members.get(invitee_id)?.invited == true
      and tx.members.get(inviter_id) is some(inviter)
      and roles.with_rank(inviter.role) is :manager
      and not inviter.disabled
  })
}
