# Changed Path Job Picker

An HTTP service that stores build matrices, and answers which jobs a commit's changed paths select.

    stet build      # writes tmp/main, which serves at http://127.0.0.1:8080
