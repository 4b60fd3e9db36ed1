// Jobs that only run if they get all of a bundle.

import paradoxes { Bundle, Claimant, Situation }

pub type Cluster = Situation<Bundle, Bundle>

pub fn machine(cores: Int, disks: Int) -> Bundle { Bundle([("cores", cores), ("disks", disks)]) }

pub fn fits(request: Bundle, room: Bundle) -> Bool {
  request.amounts.all((good, amount) => amount <= room.amount(good))
}

// Runs the jobs in list order, each with its whole request if that fits.
pub fn whole_jobs(cluster: Cluster) -> List<Bundle> {
  var left = cluster.supply, shares = cluster.claimants.map(_ => Bundle {})
  for at, job in cluster.claimants {
    if not fits(job.request, left) { continue }
    shares[at] = job.request
    for good, amount in job.request.amounts { left.add(good, -amount) }
  }

  shares
}

pub fn runs(job: Claimant<Bundle>, share: Bundle) -> Int {
  if fits(job.request, share) { 1 } else { 0 }
}
