// A draw in progress. Households, backups, regions and providers are numbered here, for speed.
//
// The rules are claims on Board, and only this module can change one. So a search can be as clever
// as it likes without being able to break them.
import /src/declaration { BackupSize, CopyCount, Gigabytes, UploadMbps }

pub data Household {
  region: Int,
  provider: Int,
  offered_gb: Gigabytes,
  upload_mbps: UploadMbps,
  avoids: Set<Int> = Set(),
}

// A backup that needs hosts. `former_hosts` had a copy of it last season.
pub data Need { owner: Size, size_gb: BackupSize, copies: CopyCount, former_hosts: List<Size> = [] }

// The space that one household has left to give, and to receive.
data Balance { room_gb: Int, allowance_gb: Int }

pub data Entry { need: Need, hosts: List<Size> }

pub type Board {
  pub readonly households: List<Household>,
  pub readonly backups: List<Entry>,
  balances: List<Balance>,
}
  claim @balances.size == @households.size
  claim every entry in @backups { is_well_placed(entry, @households) }
  // No host is assigned more than it offered.
  claim every at in 0..@households.size {
    0 <= @balances[at].room_gb
      and @balances[at].room_gb == @households[at].offered_gb - hosted_gb(@backups, at)
  }
  // Nobody receives more than they offered.
  claim every at in 0..@households.size {
    0 <= @balances[at].allowance_gb
      and @balances[at].allowance_gb == @households[at].offered_gb - received_gb(@backups, at)
  }

// Whether this is a draw among these households, for these needs.
pub spec fn Board.is_for(self, households: [Household], needs: [Need]) -> Bool {
  identical(@households, households)
    and @backups.size == needs.size
    and every at, need in needs { @backups[at].need == need }
}

pub spec fn is_well_placed(entry: Entry, households: [Household]) -> Bool {
  (owner, hosts) = (entry.need.owner, entry.hosts)
  owner < households.size
    and hosts.size <= entry.need.copies
    and (every host in hosts {
      host < households.size
        and host != owner
        and not households[owner].avoids.has(host)
        and not households[host].avoids.has(owner)
    })
    and every i in 0..hosts.size {
      every j in 0..i {
        households[hosts[i]].region != households[hosts[j]].region
          and households[hosts[i]].provider != households[hosts[j]].provider
      }
    }
}

pub spec fn hosted_gb(backups: [Entry], host: Int) -> Int {
  backups.sum(entry => entry.need.size_gb * entry.hosts.count(each => each == host))
}

pub spec fn received_gb(backups: [Entry], owner: Int) -> Int {
  backups.sum(entry => if entry.need.owner == owner {
    entry.need.size_gb * entry.hosts.size
  } else {
    0
  })
}

pub fn Board.new(take households: List<Household>, needs: [Need]) -> Board {
  require needs.all(need => need.owner < households.size)

  balances =
    households.map(each => Balance { room_gb: each.offered_gb, allowance_gb: each.offered_gb })
  Board { households, backups: needs.map(need => Entry { need, hosts: [] }), balances }
}

pub fn Board.room_gb(self, host: Size) -> Int { @balances[host].room_gb }

pub fn Board.allowance_gb(self, owner: Size) -> Int { @balances[owner].allowance_gb }

// Whether the backup's owner has offered enough to receive one more copy of it.
pub fn Board.offer_covers_more(self, backup: Size) -> Bool {
  need = @backups[backup].need
  need.size_gb <= @balances[need.owner].allowance_gb
}

pub fn Board.may_grow(self, backup: Size) -> Bool {
  Entry { need, hosts } = @backups[backup]
  hosts.size < need.copies and @offer_covers_more(backup)
}

pub fn Board.may_pair(self, owner: Size, host: Size) -> Bool {
  host != owner
    and not @households[owner].avoids.has(host)
    and not @households[host].avoids.has(owner)
}

// Whether `host` could take a copy beside the backup's others, if it had the room.
pub fn Board.suits(self, backup: Size, host: Size) -> Bool {
  Entry { need, hosts } = @backups[backup]
  candidate = @households[host]
  is_apart = hosts.all(other => {
    @households[other].region != candidate.region
      and @households[other].provider != candidate.provider
  })

  is_apart and @may_pair(need.owner, host)
}

pub fn Board.can_add(self, backup: Size, host: Size) -> Bool {
  @backups[backup].need.size_gb <= @room_gb(host) and @may_grow(backup) and @suits(backup, host)
}

pub fn Board.add(edit self, backup: Size, host: Size) {
  require @can_add(backup, host)

  (owner, size_gb) = (@backups[backup].need.owner, @backups[backup].need.size_gb)
  @backups[backup].hosts.push(host)
  @balances[host].room_gb -= size_gb
  @balances[owner].allowance_gb -= size_gb
}

pub fn Board.remove(edit self, backup: Size, host: Size) {
  at = @backups[backup].hosts.find(host) else panic("only a copy that was added is removed")
  (owner, size_gb) = (@backups[backup].need.owner, @backups[backup].need.size_gb)
  _ = @backups[backup].hosts.remove(at)
  @balances[host].room_gb += size_gb
  @balances[owner].allowance_gb += size_gb
}
