# Support ticket skill routing

An HTTP service that gives support agents their next ticket by skill and deadline.
