ticket,stage
T-1,triage
T-1,repair
T-1,review
T-1,solved
T-2,triage
T-2,repair
T-2,review
T-2,repair
T-2,review
T-2,solved
T-3,triage
T-3,abandoned
T-4,triage
T-4,repair
T-4,triage
T-4,repair
T-4,review
T-4,solved
T-5,triage
T-5,repair
T-5,review
T-5,repair
T-5,review
T-5,repair
T-5,review
T-5,abandoned
T-6,triage
T-6,repair
T-6,review
T-6,triage
T-6,repair
T-6,review
T-6,solved
T-7,triage
T-7,repair
T-7,review
