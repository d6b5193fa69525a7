// Brings the proofs about whole clusters into the package's proof. No host calls this code.

import ./model/cluster
