# splitjobs

Cuts a capture of the shop printer's command stream into its jobs, and counts each job's pages.
