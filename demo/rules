# What counts as trouble in the demo job.
spike: fds > 200
stuck: state is stopped
