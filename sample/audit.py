def log(event, subject):
    print(event, subject)
