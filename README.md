# seats

Shares a team's software licenses between its jobs, with lock files.
