# Abandoned Prime Work

Surveys prime search folders, tells running jobs from abandoned ones without touching their locks, and finds the best checkpoint for each.
