part of weights

pub proof fn flow_is_followed(
  weights: Weights,
  flows: [Flow],
  unserved: Int,
  total: Int,
  flow: Flow,
) {
  require weights.follow(flows, unserved, total), flows.has(flow)
  claim is_within_a_unit(
    weights.weight_to(flow.to),
    total,
    flow.amount,
    flows.sum(each => each.amount) + unserved,
  )
}
