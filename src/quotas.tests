// Other modules' tests make their quotas with this.
pub fn quota(name: Name, target: Count, group: [(Name, List<Name>)]) -> Quota {
  Quota { name, target, group: Frozen.of(Map.of_pairs(group)) }
}
