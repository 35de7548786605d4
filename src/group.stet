// A set of accounts, in the order that they were first loaded.
must not panic

// Accounts are numbered from 0, in that same order.
pub type AccountId = u32

// No account is in a group twice.
pub data Group { accounts: List<AccountId> }
  where every i in 1..accounts.size { accounts[i - 1] < accounts[i] }

pub fn everyone(account_count: u32) -> Group {
  claim result.accounts.size == account_count
  claim every i, account in result.accounts { account == i }

  Group { accounts: List.filled_by(account_count, i => u32(i)) }
}

expect everyone(0).accounts == []
expect everyone(3).accounts == [0, 1, 2]
