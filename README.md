# Build Matrix Coordinator

An HTTP service that expands a build pipeline into jobs for outside runners, passes outputs between steps, and reruns only what a failure affected.
