// Splitting leave at the boundaries of Ramadan.
import server/scenarios { CommandResult, run_command }
import ../helpers { months_of_1445 }
import ../main { command, listed, output, with_export }

test "leave is split at Ramadan, or else goes to the clerk" with scenarios {
  text = """
    person,event,date,end,duration
    1,annual leave,25/8/1445,15/4/2024,41
    2,course,25/8/1445,15/4/2024,41
    3,leave,25/8/1445,,
    4,leave,25/1/1970,26/1/1970,
    """
  with_export(text, () => {
    expect run_command(command()).stdout == "4 records: 2 settled, 2 for a clerk\n"
    expect output("leave.csv") == """
      row,person,event,original_date,original_end,first,last,days,in_ramadan
      2,1,annual leave,25/8/1445,15/4/2024,2024-03-06,2024-03-10,5,no
      2,1,annual leave,25/8/1445,15/4/2024,2024-03-11,2024-04-09,30,yes
      2,1,annual leave,25/8/1445,15/4/2024,2024-04-10,2024-04-15,6,no
      """
    expect output("clerk.csv") == """
      row,person,event,field,original,problem,readings
      4,3,leave,end,,no date is given,
      5,4,leave,date,'25/1/1970,the leave can't be split, since the table of months doesn't cover all of it,
      """
  })
}

test "leave is split however its name is written" with scenarios {
  event =
    each("Leave/Sick", "leave: sick", "leave(annual)", "sickleave", "Annual Leaves", "إجازات سنوية")
  with_export("person,event,date,end\n1,{event},25/08/1445,25/09/1445\n", () => {
    expect run_command(command()).exit_code == 0
    expect output("leave.csv") == """
      row,person,event,original_date,original_end,first,last,days,in_ramadan
      2,1,{event},25/08/1445,25/09/1445,2024-03-06,2024-03-10,5,no
      2,1,{event},25/08/1445,25/09/1445,2024-03-11,2024-04-04,25,yes
      """
  })
}

test "a vacation is split, or else goes to the clerk" with scenarios {
  text = """
    person,event,date,end
    1,vacation,25/08/1445,25/09/1445
    2,Summer Vacation,20/06/2023,25/06/2023
    """
  with_export(text, months_of_1445, () => {
    expect run_command(command())
      == CommandResult { exit_code: 1, stdout: "2 records: 1 settled, 1 for a clerk\n" }
    expect output("leave.csv") == """
      row,person,event,original_date,original_end,first,last,days,in_ramadan
      2,1,vacation,25/08/1445,25/09/1445,2024-03-06,2024-03-10,5,no
      2,1,vacation,25/08/1445,25/09/1445,2024-03-11,2024-04-04,25,yes
      """
  })
}

test "leave with one letter before the word is split, or else goes to the clerk" with scenarios {
  text = """
    person,event,date,end
    1,SLeave,25/02/2024,20/03/2024
    2,ALeave,25/02/2024,20/03/2024
    3,SLEAVE,20/06/2023,25/06/2023
    4,AVacation,20/06/2023,25/06/2023
    5,leaver,20/06/2023,25/06/2023
    """
  with_export(text, months_of_1445, () => {
    expect run_command(command())
      == CommandResult { exit_code: 1, stdout: "5 records: 3 settled, 2 for a clerk\n" }
    expect listed() == ["4 date", "5 date"]
    expect output("leave.csv") == """
      row,person,event,original_date,original_end,first,last,days,in_ramadan
      2,1,SLeave,25/02/2024,20/03/2024,2024-02-25,2024-03-10,15,no
      2,1,SLeave,25/02/2024,20/03/2024,2024-03-11,2024-03-20,10,yes
      3,2,ALeave,25/02/2024,20/03/2024,2024-02-25,2024-03-10,15,no
      3,2,ALeave,25/02/2024,20/03/2024,2024-03-11,2024-03-20,10,yes
      """
  })
}
