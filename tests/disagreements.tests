// Nodes that choose different victims, because they can't all reach each other, or because a task
// has another cost whenever another node looks.

import deadlock { Detector, NodeId, Output, Stake, Task, WaitId }
import random { Rng }

import ./instant { Cluster, Cut, abort_victims }
import ./timed { task, tasks_of }

const node_count = 4
const first = task(1, 0)
const second = task(2, 1)

// A fickle task waits anew just before each node ticks, at its cost for that node, even if it has
// been aborted. Any other waits once, at its first cost. A restaking task gives that one wait its
// stake for each node.
data Role {
  task: Task,
  awaited: List<Task>,
  costs: List<Int>,
  is_fickle: Bool = false,
  is_restaking: Bool = false,
  protected_for: List<NodeId> = [],
}

fn Role.stake_for(self, node: NodeId) -> Stake {
  if @protected_for.has(node) { :protected } else { :cost(@costs[node]) }
}

// Nodes tick in turn, and each tick's messages are all carried before the next.
type Stage {
  roles: List<Role>,
  cluster: Cluster,
  waits: Map<Task, WaitId> = Map(),
  aborted: Set<Task> = Set(),
}

fn Stage.new(roles: [Role], cuts: [Cut] = []) -> Stage {
  var stage = Stage { roles, cluster: Cluster { ..Cluster(node_count, :newest_first), cuts } }
  for role in roles { stage.wait_anew(role, role.costs[0]) }
  stage
}

fn Stage.wait_anew(edit self, role: Role, cost: Int) {
  if @waits.get(role.task) is some(earlier) { @cluster.nodes[role.task.node].end_wait(earlier) }
  @waits[role.task] = @cluster.block(role.task, :all, role.awaited, :cost(cost))
}

// A round is as long as the longest rest.
fn Stage.run(edit self, rounds: Size) {
  for _ in 0..rounds {
    @cluster.now += 1.5s
    for node in 0..node_count {
      for role in @roles.filter(each => each.is_fickle) { @wait_anew(role, role.costs[node]) }
      for role in @roles.filter(each => each.is_restaking) {
        @cluster.nodes[role.task.node].set_stake(@waits[role.task], role.stake_for(node))
      }

      @tick(node)
    }
  }
}

fn Stage.tick(edit self, node: NodeId) {
  findings = @cluster.run(node)
  protected = @roles.filter(role => role.protected_for.has(node)).map(role => role.task)
  for finding in findings {
    if finding is :deadlock(found) {
      expect found.victims.all(victim => not protected.has(victim.task))
    }
  }

  @aborted.extend(tasks_of(abort_victims(edit @cluster.nodes[node], findings)))
}

test "a fickle bystander can't keep two nodes each choosing the other's task" {
  bystander = task(3, 2)
  var stage = Stage([
    Role { task: first, awaited: [second], costs: [1] },
    Role { task: second, awaited: [first, bystander], costs: [5] },
    Role { task: bystander, awaited: [second], costs: [9, 0, 9, 9], is_fickle: true },
  ])

  stage.run(2)
  expect stage.aborted.keys().first() == first

  // The bystander's own deadlock is broken too.
  stage.run(each(1, 18))
  expect stage.aborted == Set.of([first, second])
}

test "a victim that has come back at a higher cost is spared" {
  var stage = Stage([
    Role { task: first, awaited: [second], costs: [5] },
    Role { task: second, awaited: [first], costs: [1] },
  ])

  stage.cluster.now += 1s
  stage.tick(0)
  stage.wait_anew(stage.roles[1], 9)
  for node in [1, 0] { stage.tick(node) }
  expect stage.aborted == Set.of([first])
}

fn random_roles(edit rng: Rng) -> List<Role> {
  tasks = List.filled_by(3 + rng.below(5), number => task(number, rng.below(node_count)))
  tasks.map(waiter => {
    others = tasks.filter(other => other != waiter)
    Role {
      task: waiter,
      awaited: List.filled_by(1 + rng.below(3), _ => others[rng.below(others.size)]),
      // Each is costliest when its own node looks.
      costs: List.filled_by(node_count, node => if node == waiter.node { 9 } else { rng.below(9) }),
      is_fickle: rng.below(3) == 0,
    }
  })
}

fn has_a_cycle(take roles: List<Role>) -> Bool {
  while roles.find_where(role => not roles.any(other => role.awaited.has(other.task))) is some(at) {
    _ = roles.remove(at)
  }

  not roles.is_empty()
}

test "a lasting deadlock gets an abort if its own nodes can reach each other" (seed: Int) {
  var rng = random.new(seed)
  for _ in 0..10 {
    roles = random_roles(edit rng)
    (one, other) = (rng.below(node_count + 2), rng.below(node_count + 2))
    var stage = Stage(roles, [(one, other)])
    stage.run(40)
    lasting = roles.filter(role => not role.is_fickle and not stage.aborted.has(role.task))
    for left_out in [one, other] {
      expect not has_a_cycle(lasting.filter(role => role.task.node != left_out))
    }
  }
}

fn Stage.expect_word_to_die_down(edit self) {
  for edit role in @roles { role.is_fickle = true }
  @run(2 * @roles.size)
  @cluster.messages_sent = 0
  @run(3)
  expect @cluster.messages_sent == 0
}

test "word dies down once no wait is long, however the costs keep changing" (seed: Int) {
  var rng = random.new(seed)
  for _ in 0..10 {
    var stage = Stage(random_roles(edit rng))
    stage.run(1)
    stage.expect_word_to_die_down()
  }
}

fn restaking(waiter: Task, awaited: [Task], costs: [Int], protected_for: [NodeId] = []) -> Role {
  Role { task: waiter, awaited, costs, is_restaking: true, protected_for }
}

test "one of a pair is aborted, though each is the costlier whenever its own node looks" {
  var stage = Stage([restaking(first, [second], [9, 1, 1, 1]), restaking(second, [first], [5; 4])])
  stage.run(each(3, 20))
  expect stage.aborted.size == 1
}

test "a task that's protected whenever its own node looks can't keep its deadlock going" {
  var stage = Stage([
    restaking(first, [second], [1; 4], protected_for: [0]),
    Role { task: second, awaited: [first], costs: [5] },
  ])

  stage.run(each(4, 20))
  expect stage.aborted == Set.of([second])
}

test "a pair that takes turns at being protected can't shield the pair beside it" {
  row = List.filled_by(4, node => task(node + 1, node))
  var stage = Stage([
    Role { task: row[0], awaited: [row[1]], costs: [1] },
    Role { task: row[1], awaited: [row[0], row[2]], costs: [5] },
    restaking(row[2], [row[1], row[3]], [0; 4], protected_for: [0, 2]),
    restaking(row[3], [row[2]], [0; 4], protected_for: [1, 3]),
  ])

  stage.run(each(6, 20))
  expect stage.aborted == Set.of([row[0]])
}

test "a lasting deadlock gets an abort however its stakes change" (seed: Int) {
  var rng = random.new(seed)
  for _ in 0..10 {
    var roles = random_roles(edit rng)
    for edit role in roles {
      role.is_restaking = true
      if rng.below(4) == 0 { role.protected_for = [role.task.node, rng.below(node_count)] }
    }

    (one, other) = (rng.below(node_count + 2), rng.below(node_count + 2))
    var stage = Stage(roles, [(one, other)])
    stage.run(40)
    lasting = roles.filter(
      role => not role.is_fickle
        and role.protected_for.is_empty()
        and not stage.aborted.has(role.task)
    )
    for left_out in [one, other] {
      expect not has_a_cycle(lasting.filter(role => role.task.node != left_out))
    }
  }
}

test "word of a dispute dies down too" (seed: Int) {
  var rng = random.new(seed)
  for _ in 0..10 {
    var stage = Stage(random_roles(edit rng).map(role => Role { ..role, is_restaking: true }))
    stage.run(1 + rng.below(3))
    stage.expect_word_to_die_down()
  }
}
