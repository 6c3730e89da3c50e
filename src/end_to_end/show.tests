// What `show` lists.
import server/scenarios { CommandResult, run_command, write_file }
import ../main { with_tool }

test "show lists each definition and each goal" with scenarios {
  with_tool(() => {
    task = """
      grid 6 5 ruled
      A = (0, 0)
      B = (6, 1)
      C = (2, 4)
      AB = line A B
      F = foot of C on AB
      let h = perpendicular to AB through C
      let R = reflection of C in AB
      let S = quarter turn of C about B
      p = parallel to AB through C
      goal H = orthocenter of A B C
      goal O = circumcenter of A B C
      goal centroid of A B C
      goal b = perpendicular bisector of A C
      goal midpoint of A C
      goal divide B C into 3
      goal point 3/4 from R to C
      goal X = cross p x0
      Y = X
      """
    write_file("task", task)
    stdout = """
      given A: (0, 0)
      given B: (6, 1)
      given C: (2, 4)
      given AB: x - 6y = 0
      given F: (96/37, 16/37)
      let h: 6x + y = 16
      let R: (118/37, -116/37)
      let S: (3, -3)
      given p: x - 6y = -22
      goal H: (24/11, 32/11)
      goal O: (32/11, 23/22)
      goal: (8/3, 5/3)
      goal b: x + 2y = 5
      goal: (1, 2), known from the start
      goal: (14/3, 2)
      goal: (10/3, 3)
      goal: (85/37, 82/37)
      goal X: (0, 11/3), known from the start
      given Y: (0, 11/3)

      """
    expect run_command("show task") == CommandResult { stdout }
  })
}

test "show repeats a repeated goal, and marks only those that are known from the start"
    with scenarios {
  with_tool(() => {
    task = """
      grid 2 1 ruled
      let M = (1/2, 1/2)
      let Far = (3, 0)
      goal M
      goal N = M
      goal line (0, 0) Far
      d = line (0, 0) (2, 1)
      goal cross d x1
      """
    write_file("task", task)
    stdout = """
      let M: (1/2, 1/2)
      let Far: (3, 0)
      goal: (1/2, 1/2)
      goal N: (1/2, 1/2)
      goal: y = 0, known from the start
      given d: x - 2y = 0
      goal: (1, 1/2)

      """
    expect run_command("show task") == CommandResult { stdout }
  })
}
