# Time Off Requests

A leave approval queue for the terminal. So far it lists the requests in a folder's requests.csv, oldest first.
