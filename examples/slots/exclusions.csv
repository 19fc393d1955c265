aircraft,task,other
