plan,stage,next,cut,instead,cost
checklist,review,repair,50%,solved,
checklist,repair,,,,44
better triage,repair,triage,100%,,
better triage,review,triage,100%,,
better triage,triage,,,,8
