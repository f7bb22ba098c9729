// Why each round of a brokerage test records the credit that's due.

part of wholinks

// Names the arrangement that `is_shuffled_credit` says there is.
proof fn credit_is_from_a_shuffle(
  real: Categorized,
  moved: Categorized,
  broker: Int?,
  cutoff: Cutoff,
  counts: RoleCounts,
) {
  require moved.is_arrangement_of(real)
  require every role: Role {
    moved.is_credit(F64(counts.of_role(role)), broker, role, cutoff)
  }

  claim every role: Role {
    real.is_shuffled_credit(F64(counts.of_role(role)), broker, role, cutoff)
  }
}
