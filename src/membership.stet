// What a researcher's calls may learn from the accounts. An account has its email address, so
// package.stet keeps the register's modules from reading one, and nothing here may return it.
import server/members { Member, Members }

pub fn has_left(accounts: Members, id: Str) -> Bool { accounts.get(id)?.disabled == true }

pub fn can_own_cores(accounts: Members, id: Str) -> Bool {
  accounts.get(id) is some(member) and is_active(member)
}

// The ids of all who can own cores, in the order that they joined.
pub fn possible_owners(accounts: Members) -> List<Text> {
  accounts.list().items.filter(is_active).map(member => member.id)
}

// Someone who is only invited can still be withdrawn, which would leave a core with no owner.
fn is_active(member: Member) -> Bool { not member.disabled and not member.invited }
