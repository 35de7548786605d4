// A set of accounts, in the order that they were first loaded.
must not panic

// Accounts are numbered from 0, in that same order.
pub type AccountId = u32

// No account is in a group twice.
pub data Group { accounts: List<AccountId> }
  where every i in 1..accounts.size { accounts[i - 1] < accounts[i] }

pub fn everyone(account_count: u32) -> Group {
  claim result.accounts.size == account_count
  claim every i, account in result.accounts { account == i }

  Group { accounts: List.filled_by(account_count, i => u32(i)) }
}

pub fn Group.intersect(self, other: Group) -> Group {
  claim every account: AccountId {
    result.accounts.has(account) == (@accounts.has(account) and other.accounts.has(account))
  }

  var both = List<AccountId>(), theirs: Size = 0
  for at, account in @accounts {
    // `both` is the answer for the accounts so far, and those that were passed over are too small
    // to match any that are left.
    invariant every id: AccountId {
      both.has(id) == (@accounts[..at].has(id) and other.accounts.has(id))
    }

    invariant if at < @accounts.size {
      every passed in other.accounts[..theirs] { passed < @accounts[at] }
    }

    while theirs < other.accounts.size and other.accounts[theirs] < account { theirs += 1 }
    if other.accounts.get(theirs) == account { both.push(account) }
  }

  Group { accounts: both }
}

// `next` is the offset of the following page, unless this is the last.
pub data Page { accounts: List<AccountId>, next: Size? }

pub fn Group.page(self, offset: Size, limit: Size) -> Page {
  // A page has the accounts from `offset` on, and the next begins just where it ends. So following
  // `next` from 0 shows every account once.
  spec rest = @accounts[min(offset, @accounts.size)..]
  claim result.accounts == rest[..min(limit, rest.size)]
  claim if rest.size > limit {
    result.next is some(next) and next == offset + limit
  } else {
    result.next is none
  }

  start = min(offset, @accounts.size)
  end = min(start + limit, @accounts.size)
  Page { accounts: @accounts[start..end], next: if end < @accounts.size { end } else { none } }
}

expect everyone(0).accounts == []
expect everyone(3).accounts == [0, 1, 2]

expect Group { accounts: [1, 3, 4, 9] }.intersect(Group { accounts: [0, 3, 4, 5] }).accounts
  == [3, 4]

expect everyone(3).intersect(everyone(0)).accounts == []
