stage,kind,cost
triage,work,5
repair,work,40
review,work,12.50
solved,ending,0
abandoned,ending,0
