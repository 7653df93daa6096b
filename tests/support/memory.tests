import tasks

// Does some work, which is stopped if it takes more memory than this.
pub fn within_megabytes<T: Owned + Copy, E: Owned + Copy>(
  megabytes: Size,
  work: fn() -> T fails E,
) -> T fails E | tasks.StopReport {
  tasks.isolated(limits: tasks.Limits { memory: megabytes << 20 }, work)
}
